// Which day the page's address names.
import router
import ./days { DayNumber }
import ./kept

fn day_in_address() -> DayNumber? { DayNumber.of(try router.query("day")?.to_int()) }

pub fn day_to_open() -> DayNumber {
  day_in_address() else kept.day_to_finish() else kept.ledger.value.first_day_to_win()
}

// Puts the day that's showing in the address, so that a reload stays there.
pub fn name_day(number: DayNumber) {
  if day_in_address() != number { router.replace("?day={number}") }
}
