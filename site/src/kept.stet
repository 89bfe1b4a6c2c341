// The player's latest walk of each day, which the browser keeps. Each day has a key of its own, so
// neither damage to one walk nor a save in another tab can harm the rest.
import json { Json }
import ./days { Day, DayNumber }
import ./stroll { Pace, Progress, Stroll, bring_back }

data Saved { progress: Progress, pace: Pace }
Saved is Json { is_saved = true }

// The walks that the browser refused to save. They can still be brought back until a reload.
var unsaved = Map<DayNumber, Text>()

pub live has_failed = not @unsaved.is_empty()

fn key_of(day: DayNumber) -> Text { "walk/{day}" }

// A walk that can't be read, or couldn't have been played, is the same as none.
pub fn find(day: Day) -> (Stroll, Pace)? {
  text = @unsaved.get(day.number) else try Storage.get(:local, key_of(day.number))
  saved = try json.try_decode<Saved>(text)
  (try bring_back(day.news, saved.progress), saved.pace)
}

pub fn keep(day: DayNumber, walk: Stroll, pace: Pace) {
  text = json.encode(Saved { progress: walk.progress(), pace })
  if Storage.set(:local, key_of(day), text) {
    _ = @unsaved.swap_remove(day)
  } else {
    @unsaved[day] = text
  }
}

pub fn forget(day: DayNumber) {
  _ = @unsaved.swap_remove(day)
  _ = Storage.set(:local, key_of(day), none)
}

const last_walked_key = "last-walked"

pub fn mark_last_walked(day: DayNumber) { _ = Storage.set(:local, last_walked_key, "{day}") }

// The day that the player last walked, if that walk is unfinished.
pub fn day_to_finish() -> DayNumber? {
  day = try DayNumber.of(try Storage.get(:local, last_walked_key)?.to_int())
  (walk, _) = try find(Day(day))
  if walk.market.is_closed() { none } else { day }
}
