// The player's best result on each day, which the browser keeps.
import fields
import json { Json }
import ./coins { Purse }
import ./days { Day, DayNumber }

pub data Entry { day: DayNumber, suns: Int, par: Int, stars: Int }
pub Entry is Json
pub Entry is fields.Fields

pub data Ledger { entries: List<Entry> = [] }
pub Ledger is Json

pub fn Ledger.best(self, day: DayNumber) -> Int? {
  claim result == @entry_for(day)?.suns

  @entries.first_where(it => it.day == day)?.suns
}

spec fn Ledger.entry_for(self, day: DayNumber) -> Entry? {
  @entries.first_where(it => it.day == day)
}

spec fn Ledger.has_won(self, day: Int) -> Bool {
  any it in @entries { it.day == day and it.stars > 0 }
}

// Only a finish in Suns is written down.
pub fn Ledger.record(edit self, day: Day, purse: Purse) {
  // No result is ever lost to a worse one.
  claim every i, before in old @entries {
    i < @entries.size and @entries[i].day == before.day and @entries[i].suns >= before.suns
  }

  claim every i, before in old @entries { i < @entries.size and @entries[i].stars >= before.stars }

  // The day's line has the most Suns and the most stars so far, and the par of that best finish.
  spec earlier = old @entry_for(day.number)
  spec is_best = earlier is none or purse.coins > (earlier?.suns else 0)
  claim if purse.is_home() {
    @entry_for(day.number) is some(now)
      and now.suns == max(purse.coins, earlier?.suns else purse.coins)
      and now.stars == max(day.stars(purse), earlier?.stars else 0)
      and now.par == if is_best { day.par } else { earlier?.par else 0 }
  } else {
    identical(self, old self)
  }

  // No other day's line changes, and a day never gets a second line.
  claim every i, before in old @entries { before.day == day.number or @entries.get(i) == before }
  claim @entries.size == old @entries.size + if purse.is_home() and earlier is none { 1 } else { 0 }

  if not purse.is_home() { return }
  entry = Entry { day: day.number, suns: purse.coins, par: day.par, stars: day.stars(purse) }
  if @entries.find_where(it => it.day == day.number) is some(i) {
    // A line may have been saved when the day had another par, so more Suns needn't be more stars.
    stars = max(entry.stars, @entries[i].stars)
    if entry.suns > @entries[i].suns { @entries[i] = entry }
    @entries[i].stars = stars
  } else {
    @entries.push(entry)
  }
}

pub fn Ledger.first_day_to_win(self) -> DayNumber {
  claim every earlier in 1..result { @has_won(earlier) }
  claim if @has_won(result) {
    result == 1 and every day: DayNumber { @has_won(day) }
  }

  var day: DayNumber = 1
  while @entries.any(it => it.day == day and it.stars > 0) {
    day = DayNumber.of(day + 1) else return 1
  }

  day
}
