// The player's latest walk and practice of each day, which the browser keeps. Each has a key of its
// own, so neither damage to one nor a save in another tab can harm the rest.
import json { Json }
import ./days { Day, DayNumber }
import ./stroll { Pace, Progress, Stroll, bring_back }
import ./turning_points { could_be_practice }

// `began` is when the player set out, in milliseconds. It tells two tries with the same trades
// apart, and is 0 for a walk that was kept before there were practices.
data Saved { progress: Progress, pace: Pace, began: Int = 0 }
Saved is Json { is_saved = true }

// The real walk that a practice came from.
pub data Origin { began: Int, progress: Progress }
pub Origin is Json

data SavedPractice { origin: Origin, progress: Progress, pace: Pace }
SavedPractice is Json { is_saved = true }

// A real walk, as the player left it.
pub data Left { walk: Stroll, pace: Pace, began: Int }

pub fn Left.origin(self) -> Origin { Origin { began: @began, progress: @walk.progress() } }

data Unsaved { text: Text, in_place_of: Text? }

// What the browser refused to save, by its key. It can still be brought back until a reload.
var unsaved = Map<Text, Unsaved>()

pub live has_failed = not @unsaved.is_empty()

fn load(key: Str) -> Text? { @unsaved.get(key)?.text else try Storage.get(:local, key) }

fn save(key: Str, text: Str) {
  if Storage.set(:local, key, text) {
    _ = @unsaved.swap_remove(key)
  } else {
    @unsaved[key] = Unsaved { text, in_place_of: Storage.get(:local, key) }
  }
}

// What another page has saved since is the later move, so it's the one that's kept.
pub fn drop_outdated() {
  @unsaved.retain((key, it) => Storage.get(:local, key) == it.in_place_of)
}

fn erase(key: Str) {
  _ = @unsaved.swap_remove(key)
  _ = Storage.set(:local, key, none)
}

fn walk_key(day: DayNumber) -> Text { "walk/{day}" }

fn practice_key(day: DayNumber) -> Text { "practice/{day}" }

// A walk that can't be read, or couldn't have been played, is the same as none.
pub fn find(day: Day) -> Left? {
  saved = try json.try_decode<Saved>(try load(walk_key(day.number)))
  Left { walk: try bring_back(day.news, saved.progress), pace: saved.pace, began: saved.began }
}

pub fn keep(day: DayNumber, left: Left) {
  saved = Saved { progress: left.walk.progress(), pace: left.pace, began: left.began }
  save(walk_key(day), json.encode(saved))
}

pub fn forget(day: DayNumber) { erase(walk_key(day)) }

// The same goes for a practice, and for one that came from any walk but `real`.
pub fn find_practice(day: Day, real: Left) -> (Stroll, Pace)? {
  saved = try json.try_decode<SavedPractice>(try load(practice_key(day.number)))
  if saved.origin != real.origin() { return none }
  walk = try bring_back(day.news, saved.progress)
  if could_be_practice(walk, real.walk.market) { (walk, saved.pace) } else { none }
}

// Once its walk has been replaced, a practice can't come back, so it mustn't push out one that can.
pub fn keep_practice(day: Day, origin: Origin, walk: Stroll, pace: Pace) {
  if find(day)?.origin() != origin { return }
  saved = SavedPractice { origin, progress: walk.progress(), pace }
  save(practice_key(day.number), json.encode(saved))
}

pub fn forget_practice(day: DayNumber) { erase(practice_key(day)) }

const last_walked_key = "last-walked"

pub fn mark_last_walked(day: DayNumber) { _ = Storage.set(:local, last_walked_key, "{day}") }

// The day that the player last walked, if that walk or its practice is unfinished.
pub fn day_to_finish() -> DayNumber? {
  day = Day(try DayNumber.of(try Storage.get(:local, last_walked_key)?.to_int()))
  real = try find(day)
  (walk, _) = find_practice(day, real) else (real.walk, real.pace)
  if walk.market.is_closed() { none } else { day.number }
}
