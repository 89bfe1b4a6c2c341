// The ways of coming to a day, which then shows as it's kept.
import ./address
import ./days { Day, DayNumber }
import ./game
import ./kept
import ./outing { Outing }
import ./stroll { Pace, Stroll }

task open_first_day { reopen_day() }

// Opens the address's day as a newly loaded page would, from all that's kept by now.
pub fn open_afresh() {
  kept.drop_outdated()
  kept.last_pace.read_again()
  open(Day(address.day_to_open()), kept.last_pace.value)
}

// The pace in use is this tab's own, so a choice in another tab can't put a clock on a walk here.
pub fn open_day(number: DayNumber) { open(Day(number), game.outing.pace_in_use()) }

pub fn reopen_day() { open(game.day, game.outing.pace_in_use()) }

// Shows a day as the player left it, and makes its real walk's pace the one that was last in use.
// A day with no walk opens at its welcome, at `pace`.
fn open(day: Day, pace: Pace) {
  address.name_day(day.number)
  if kept.find(day) is some(left) {
    kept.keep_last_pace(left.pace_in_use())
    game.show_day(day, left, if left.walk.market.is_closed() { :closed } else { :paused })
  } else {
    game.show_day(day, Outing { walk: Stroll(day.news), pace, mode: :real(0) }, :welcome)
  }
}

// The walk that's kept may be another tab's, and starting over forgets that too.
pub fn has_trades_to_lose() -> Bool {
  if game.mode is :watching { return false }
  not game.market.trades.is_empty()
    or (kept.find_real(game.day) is some(left) and not left.walk.market.trades.is_empty())
}

// Starting over from the old hand's walk only stops the watching.
pub fn start_over() {
  claim if old game.mode is not :real(_) { kept.forget_real never called }

  if game.mode is :real(_) { kept.forget_real(game.day.number) }
  reopen_day()
}

pub fn back_to_my_walk() {
  kept.forget_practice(game.day.number)
  reopen_day()
}
