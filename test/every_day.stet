// Shared links and saved bests rely on a day never changing, so this draws all 9,999 of them and
// compares their news and pars with what they have always been. Headlines may be reworded.
import codec
import parallel
import sha256 { sha256 }
import /site/src/days { Day, DayNumber }

// There's one for each thousand days. If one differs, mend the code that changed those days.
const fingerprints: List<Text> = [
  "63939446a7f90cdb", "2e8c88118f7c56b0", "21481f9767f88e7a", "e36ac2eca7809f30",
  "13e2f994f82975df", "328838ddbbf67c3a", "3a224d2006b56e61", "13c6d4db2e82dd06",
  "3debeb714b2f9734", "24f86a40e87f5510",
]

fn describe(day: Day) -> Text {
  news = day.news.map(it => "{it.lands} {it.currency.name} {it.was} {it.worth}")
  "{day.number}: {news.join(", ")}: {day.par}"
}

fn main() -> u8 {
  numbers = List.filled_by(9999, i => DayNumber.of(i + 1) else panic("no such day"))
  lines = parallel.map(numbers, number => describe(Day(number)))
  var status: u8 = 0
  for i, expected in fingerprints {
    (from, to) = (i * 1000, min(i * 1000 + 1000, lines.size))
    found = codec.hex(sha256(lines[from..to].join("\n"))[..8])
    if found != expected {
      Log.line("Days {from + 1} to {to} have changed. Their fingerprint is now {found}.")
      status = 1
    }
  }

  status
}
