// What the page knows, and everything that changes it.
import router
import storage
import ./coins { Exchange, Purse }
import ./days { Day, DayNumber }
import ./kept { Left, Origin }
import ./ledger { Ledger }
import ./market { Stop, Trade }
import ./old_hand
import ./receipt { Receipt }
import ./sound
import ./stroll { Pace, Stroll, counter, longest_frame }

pub type Phase = welcome | walking | paused | closed

// A practice has a pace of its own, and `real_purse` is how the player's real walk ended.
pub data Practice { origin: Origin, real_purse: Purse, pace: Pace }

// The walk that's showing is the player's real one, the old hand's, or a practice.
type Mode = real | watching | practicing(Practice)

pub live ledger = storage.slot("ledger", Ledger {}, shows_notice: false)
live last_pace = storage.slot("pace", Pace.stroll, shows_notice: false)

pub var day = Day(day_to_open())
pub var walk = Stroll(@day.news)
pub var phase = Phase.welcome

// This is the tab's own, so a choice in another tab can't put a clock on this walk.
var real_pace = @last_pace.value
pub live pace = @practice?.pace else @real_pace

// This is when the real walk set out, by which a practice knows it again.
var began = 0

var mode = Mode.real
pub live is_watching = @mode is :watching
pub live practice: Practice? = if @mode is :practicing(it) { it } else { none }

fn is_real() -> Bool { @mode is :real }

// This is true while the turning points show in the receipt's place.
pub var is_going_over = false

// The walk is always through the news of the day that's named, and its result is shown only at the
// bell.
tested claim @walk.market.news == @day.news
tested claim (@phase == :closed) == @walk.market.is_closed()

// No errand outlasts a pause or the day, and the old hand is never sent on one.
tested claim @walk.errand.ahead() is none or (@phase == :walking and not @is_watching)

// The walk changes in every frame, so views that don't move follow these.
pub live market = @walk.market
pub live is_alongside = @walk.is_alongside()
pub live errand = @walk.errand

pub live can_trade =
  @phase == :walking and not @is_watching and @is_alongside and @market.offer() is not none

pub live can_go = @phase == :walking and not @is_watching and @walk.can_go()

fn day_in_address() -> DayNumber? { DayNumber.of(try router.query("day")?.to_int()) }

fn day_to_open() -> DayNumber {
  day_in_address() else kept.day_to_finish() else @ledger.value.first_day_to_win()
}

task show_first_day { show_day() }

// Opens the address's day as a newly loaded page would, from all that's kept by now.
pub fn open_afresh() {
  kept.drop_outdated()
  @last_pace.read_again()
  @real_pace = @last_pace.value
  open_day(day_to_open())
}

pub fn open_day(number: DayNumber) {
  @day = Day(number)
  show_day()
}

// Shows the day as the player left it. The address names it, so that a reload stays there.
fn show_day() {
  set_out(:welcome)
  if day_in_address() != @day.number { router.replace("?day={@day.number}") }
  real = kept.find(@day) else return
  @walk = real.walk
  @began = real.began
  set_pace(real.pace)
  if kept.find_practice(@day, real) is some((practiced, its_pace)) {
    enter_practice(practiced, its_pace)
  }

  if @walk.market.is_closed() { show_receipt() } else { open_paused() }
}

action open_paused() {
  restart if running

  @phase = :paused

  // After a reload or Back, the page's old scroll is put back first.
  _ = await Window.next_frame()
  scroll_to_the_offer()
}

// An upright window scrolls the page, and a wide one only the panel.
fn scroll_to_the_offer() {
  Window.scroll("html", 0, 0)
  Window.scroll("panel", 0, 0)
}

pub fn start() {
  set_out(:walking)
  @began = Clock.now().ms()
  keep_walk()
}

// The walk that's kept may be another tab's, and starting over forgets that too.
pub fn has_trades_to_lose() -> Bool {
  if @is_watching { return false }
  not @walk.market.trades.is_empty()
    or (kept.find(@day) is some(left) and not left.walk.market.trades.is_empty())
}

// Starting over from the old hand's walk only stops the watching.
pub fn start_over() {
  claim if old @mode is not :real { kept.forget never called }

  if is_real() { kept.forget(@day.number) }
  show_day()
}

// This follows each move. A tab that's merely left open can't overwrite one that's being played.
fn keep_walk() {
  if is_real() { keep_real(real_walk()) }
  if @practice is some(it) { kept.keep_practice(@day, it.origin, @walk, it.pace) }
  if not @is_watching { kept.mark_last_walked(@day.number) }
}

fn keep_real(left: Left) {
  proved require @mode is :real

  kept.keep(@day.number, left)
}

fn real_walk() -> Left { Left { walk: @walk, pace: @real_pace, began: @began } }

pub fn watch() { set_out(:walking, mode: :watching) }

// Goes back to this stall of the walk whose receipt is showing, which may itself be a practice.
pub fn practice_from(stop: Stop) {
  enter_practice(@walk.rewound(stop), :browse)
  open_paused()
  @is_going_over = false
  keep_walk()
}

// A practice of a practice still comes from the same real walk.
fn enter_practice(practiced: Stroll, its_pace: Pace) {
  origin = @practice?.origin else real_walk().origin()
  real_purse = @practice?.real_purse else @walk.market.purse
  @mode = :practicing(Practice { origin, real_purse, pace: its_pace })
  @walk = practiced
}

pub fn back_to_my_walk() {
  kept.forget_practice(@day.number)
  show_day()
}

fn set_out(phase: Phase, mode: Mode = :real) {
  @walk = Stroll(@day.news)
  @phase = phase
  @mode = mode
  @is_going_over = false
}

pub fn turn_receipt_over() { @is_going_over = not @is_going_over }

pub fn trade(shown: Exchange) {
  if @can_trade { press(shown) }
}

pub fn go_and_trade(shown: Trade) {
  if @can_go { @walk.go(shown) }
}

fn press(shown: Exchange) {
  if @walk.press(shown) { after_trade(shown) }
}

fn after_trade(made: Exchange) {
  keep_walk()
  sound.coins()
  if made.received.is_home() and Receipt(@walk.market).loops.last() is some(closed) {
    sound.loop_closed(closed.gain() > 0)
  }
}

pub fn hurry() {
  if @phase == :walking { @walk.hurry() }
}

pub fn pause() {
  claim @walk.errand.ahead() is none

  @walk.call_off_errand()
  if @phase == :walking { @phase = :paused }
}

pub fn resume() {
  if @phase != :paused { return }
  @phase = :walking
  if not @is_watching { kept.mark_last_walked(@day.number) }
}

pub fn choose_pace(chosen: Pace) {
  if edit @mode is :practicing(it) { it.pace = chosen } else { set_pace(chosen) }

  // This isn't a move, so it's kept only if the kept walk or practice is still this one.
  real = kept.find(@day) else return
  if is_real() and real.walk.progress() == @walk.progress() {
    keep_real(Left { ..real, pace: chosen })
  }

  if @practice is some(it) and kept.find_practice(@day, real) is some((left, _)) {
    if left.progress() == @walk.progress() { kept.keep_practice(@day, it.origin, @walk, chosen) }
  }
}

fn set_pace(chosen: Pace) {
  @real_pace = chosen
  if @last_pace.value != chosen { @last_pace.set(chosen) }
}

task keep_walking {
  run while @phase == :walking

  scroll_to_the_offer()
  await walk_to_the_bell()
  ring_bell()
}

fn walk_to_the_bell() {
  // Lost time is never made up by advancing twice with no frame between, which could skip a stall.
  claim before Stroll.advance(_, _, _) {
    after Stroll.advance(_, _, _) returned _ { Window.next_frame returned _ }
  }

  var last_frame = await Window.next_frame()
  while not @walk.market.is_closed() {
    now = await Window.next_frame()
    step(min((now - last_frame) / 1000.0, longest_frame))
    last_frame = now
  }
}

fn ring_bell() {
  if is_real() { record_result() }
  show_receipt()
  sound.closing_bell()
}

fn record_result() {
  proved require @mode is :real

  (played, purse) = (@day, @walk.market.purse)
  @ledger.change(it => it.record(played, purse))
}

fn show_receipt() {
  @phase = :closed
  let_late_clicks_pass()
}

// The choices at the bell appear where Trade and Walk on were, so a click that was meant for the
// last stall would set one off. Like the open ground before a stall, this moment catches it.
action let_late_clicks_pass() {
  restart if running

  await sleep(1s)
}

pub live is_too_soon = let_late_clicks_pass.running

fn step(seconds: F64) {
  if @is_watching and @walk.stride >= counter and old_hand.choice(@walk.market) is some(offer) {
    press(offer)
  }

  before = @walk.progress()
  @walk.advance(seconds, if @is_watching { :brisk } else { @pace })
  if @walk.progress() != before { keep_walk() }
  if @walk.finish_errand() is some(made) { after_trade(made) }
  if @day.news.any(item => before.stop < item.lands <= @walk.market.stop) { sound.ships_bell() }
}

task pause_when_away {
  loop {
    await Window.wait_for(["blur", "visibilitychange"])
    pause()
  }
}
