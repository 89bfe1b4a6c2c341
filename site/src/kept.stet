// What the browser keeps: the ledger, the last pace, and the latest walk and practice of each day.
// Each has a key of its own, so neither damage to one nor a save in another tab can harm the rest.
import json { Json }
import storage
import ./days { Day, DayNumber }
import ./ledger { Ledger }
import ./outing { Origin, Outing }
import ./stroll { Pace, Progress, bring_back }
import ./turning_points { could_be_practice }

pub live ledger = storage.slot("ledger", Ledger {}, shows_notice: false)

// The pace that was last in use in any tab, which a newly loaded page begins with.
pub live last_pace = storage.slot("pace", Pace.stroll, shows_notice: false)

pub fn keep_last_pace(pace: Pace) {
  if @last_pace.value != pace { @last_pace.set(pace) }
}

// `began` is 0 for a walk that was kept before there were practices.
data Saved { progress: Progress, pace: Pace, began: Int = 0 }
Saved is Json { is_saved = true }

data SavedPractice { origin: Origin, progress: Progress, pace: Pace }
SavedPractice is Json { is_saved = true }

data Unsaved { text: Text, in_place_of: Text? }

// What the browser refused to save, by its key. It can still be brought back until a reload.
var unsaved = Map<Text, Unsaved>()

pub live has_failed = not @unsaved.is_empty() or @ledger.has_failed

fn load(key: Str) -> Text? { @unsaved.get(key)?.text else try Storage.get(:local, key) }

fn save(key: Str, text: Str) {
  if Storage.set(:local, key, text) {
    _ = @unsaved.swap_remove(key)
  } else {
    @unsaved[key] = Unsaved { text, in_place_of: Storage.get(:local, key) }
  }
}

// What another page has saved since is the later move, so it's the one that's kept.
pub fn drop_outdated() {
  @unsaved.retain((key, it) => Storage.get(:local, key) == it.in_place_of)
}

fn erase(key: Str) {
  _ = @unsaved.swap_remove(key)
  _ = Storage.set(:local, key, none)
}

fn walk_key(day: DayNumber) -> Text { "walk/{day}" }

fn practice_key(day: DayNumber) -> Text { "practice/{day}" }

// The day as the player left it, which is its practice if there's one, and otherwise its real walk.
pub fn find(day: Day) -> Outing? {
  real = try find_real(day)
  find_practice(day, real) else real
}

// A walk that can't be read, or couldn't have been played, is the same as none.
pub fn find_real(day: Day) -> Outing? {
  saved = try json.try_decode<Saved>(try load(walk_key(day.number)))
  walk = try bring_back(day.news, saved.progress)
  Outing { walk, pace: saved.pace, mode: :real(saved.began) }
}

// The same goes for a practice, and for one that came from any walk but `real`.
fn find_practice(day: Day, real: Outing) -> Outing? {
  saved = try json.try_decode<SavedPractice>(try load(practice_key(day.number)))
  source = try real.real_walk()
  if saved.origin != source.origin { return none }
  walk = try bring_back(day.news, saved.progress)
  if not could_be_practice(walk, real.walk.market) { return none }
  Outing { walk, pace: saved.pace, mode: :practice(source) }
}

// What's kept of this walk or practice. It's none if another tab has kept something else since.
pub fn find_same(day: Day, outing: Outing) -> Outing? {
  real = try find_real(day)
  left = match outing.mode {
    :real(_) => real
    :practice(source) if source.origin == real.real_walk()?.origin => try find_practice(day, real)
    else => return none
  }

  if left.walk.progress() == outing.walk.progress() { left } else { none }
}

pub fn keep(day: Day, outing: Outing) {
  (progress, pace) = (outing.walk.progress(), outing.pace)
  match outing.mode {
    :real(began) => keep_real(day, Saved { progress, pace, began })
    :practice(real) => keep_practice(day, SavedPractice { origin: real.origin, progress, pace })
    :watching => {}
  }
}

fn keep_real(day: Day, saved: Saved) { save(walk_key(day.number), json.encode(saved)) }

// Once its walk has been replaced, a practice can't come back, so it mustn't push out one that can.
fn keep_practice(day: Day, saved: SavedPractice) {
  if find_real(day)?.real_walk()?.origin != saved.origin { return }
  save(practice_key(day.number), json.encode(saved))
}

pub fn forget_real(day: DayNumber) { erase(walk_key(day)) }

pub fn forget_practice(day: DayNumber) { erase(practice_key(day)) }

const last_walked_key = "last-walked"

pub fn mark_last_walked(day: DayNumber) { _ = Storage.set(:local, last_walked_key, "{day}") }

// The day that the player last walked, if that walk or its practice is unfinished.
pub fn day_to_finish() -> DayNumber? {
  day = Day(try DayNumber.of(try Storage.get(:local, last_walked_key)?.to_int()))
  left = try find(day)
  if left.walk.market.is_closed() { none } else { day.number }
}
