// The player's best result on each day, which the browser keeps.
import fields
import json { Json }
import ./coins { Purse }
import ./days { Day, DayNumber }

pub data Entry { day: DayNumber, suns: Int, par: Int, stars: Int }
pub Entry is Json
pub Entry is fields.Fields

pub data Ledger { entries: List<Entry> = [] }
pub Ledger is Json

pub fn Ledger.best(self, day: DayNumber) -> Int? { @entries.first_where(it => it.day == day)?.suns }

// Only a finish in Suns is written down.
pub fn Ledger.record(edit self, day: Day, purse: Purse) {
  // No result is ever lost to a worse one.
  claim every i, before in old @entries {
    i < @entries.size and @entries[i].day == before.day and @entries[i].suns >= before.suns
  }

  if not purse.is_home() { return }
  entry = Entry { day: day.number, suns: purse.coins, par: day.par, stars: day.stars(purse) }
  if @entries.find_where(it => it.day == day.number) is some(i) {
    if entry.suns > @entries[i].suns { @entries[i] = entry }
  } else {
    @entries.push(entry)
  }
}

pub fn Ledger.first_day_to_win(self) -> DayNumber {
  var day: DayNumber = 1
  while @entries.any(it => it.day == day and it.stars > 0) {
    day = DayNumber.of(day + 1) else return 1
  }

  day
}
