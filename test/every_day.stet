// Shared links and saved bests rely on a day never changing, so this draws all 9,999 of them and
// compares their news and pars with what they have always been. Headlines may be reworded.
// It also checks that no purse can get too small to trade, which the warnings rely on.
import codec
import parallel
import sha256 { sha256 }
import /site/src/coins { Currency, Purse, exchange, opening_purse }
import /site/src/days { Day, DayNumber }
import /site/src/market { closing_stop, stall_at }
import /site/src/stalls { Board, Stall }

// There's one for each thousand days. If one differs, mend the code that changed those days.
const fingerprints: List<Text> = [
  "63939446a7f90cdb", "2e8c88118f7c56b0", "21481f9767f88e7a", "e36ac2eca7809f30",
  "13e2f994f82975df", "328838ddbbf67c3a", "3a224d2006b56e61", "13c6d4db2e82dd06",
  "3debeb714b2f9734", "24f86a40e87f5510",
]

fn describe(day: Day) -> Text {
  news = day.news.map(it => "{it.lands} {it.currency.name} {it.was} {it.worth}")
  "{day.number}: {news.join(", ")}: {day.par}"
}

// Follows the smallest purse of each currency through the day, past boards that are marked down at
// every chance. No real walk does worse, so if this is false, none is ever refused a trade.
fn may_run_out(day: Day) -> Bool {
  var boards = Stall.all.map(stall => Board(stall))
  var smallest = Map<Currency, Purse>()
  smallest[opening_purse.currency] = opening_purse
  for stop in 0..closing_stop {
    for edit board in boards {
      for item in day.news {
        if item.reaches(board.stall) == stop { board.hear(item.currency, item.worth) }
      }
    }

    edit alongside = boards[Int(stall_at(stop))]
    arriving = copy smallest
    for quote in alongside.quotes() {
      purse = arriving.get(quote.takes) else continue
      received = exchange(purse, quote.rate, quote.gives)?.received else return true
      if received.coins < (arriving.get(quote.gives)?.coins else Int.max_value()) {
        smallest[quote.gives] = received
      }

      alongside.mark_down(quote.takes)
    }
  }

  false
}

fn main() -> u8 {
  numbers = List.filled_by(9999, i => DayNumber.of(i + 1) else panic("no such day"))
  days = parallel.map(numbers, number => Day(number))
  lines = days.map(day => describe(day))
  var status: u8 = 0
  for i, expected in fingerprints {
    (from, to) = (i * 1000, min(i * 1000 + 1000, lines.size))
    found = codec.hex(sha256(lines[from..to].join("\n"))[..8])
    if found != expected {
      Log.line("Days {from + 1} to {to} have changed. Their fingerprint is now {found}.")
      status = 1
    }
  }

  for day in days.filter(it => may_run_out(it)) {
    Log.line("On day {day.number} a purse may get too small to trade, so a warning may be wrong.")
    status = 1
  }

  status
}
