// The day and the walk that are showing, and the moves that change them. opening.stet chooses what
// a day opens with, and frames.stet makes time pass.
import ./address
import ./coins { Exchange }
import ./days { Day }
import ./kept
import ./market { Stop, Trade }
import ./old_hand
import ./outing { Mode, Outing }
import ./scrolling
import ./sound
import ./stroll { Pace, Stroll, counter }

pub type Phase = welcome | walking | paused | closed

pub var day = Day(address.day_to_open())
pub var outing = Outing { walk: Stroll(@day.news), pace: kept.last_pace.value, mode: :real(0) }
pub var phase = Phase.welcome

// This is true while the turning points show in the receipt's place.
pub var is_going_over = false

// The walk is always through the news of the day that's named, and its result is shown only at the
// bell.
tested claim @outing.walk.market.news == @day.news
tested claim (@phase == :closed) == @outing.walk.market.is_closed()

// No errand outlasts a pause or the day, and the old hand is never sent on one.
tested claim @outing.walk.errand.ahead() is none or (@phase == :walking and @mode is not :watching)

// The walk changes in every frame, so views that don't move follow these.
pub live mode = @outing.mode
pub live pace = @outing.pace
pub live market = @outing.walk.market
pub live is_alongside = @outing.walk.is_alongside()
pub live errand = @outing.walk.errand

pub live can_trade =
  @phase == :walking and @mode is not :watching and @is_alongside and @market.offer() is not none

pub live can_go = @phase == :walking and @mode is not :watching and @outing.walk.can_go()

pub fn show_day(opened: Day, shown: Outing, phase: Phase) {
  @day = opened
  show(shown, phase)
}

fn show(shown: Outing, phase: Phase) {
  @outing = shown
  @phase = phase
  @is_going_over = false
  if phase == :paused { scrolling.to_the_offer_once_drawn() }
  if phase == :closed { let_late_clicks_pass() }
}

pub fn start() {
  set_out(:real(Clock.now().ms()))
  keep_move()
}

pub fn watch() { set_out(:watching) }

fn set_out(mode: Mode) {
  show(Outing { walk: Stroll(@day.news), pace: @outing.pace_in_use(), mode }, :walking)
}

// Goes back to this stall of the walk whose receipt is showing, which may itself be a practice.
pub fn practice_from(stop: Stop) {
  real = @outing.real_walk() else panic("the old hand's receipt has no practice")
  show(Outing { walk: @outing.walk.rewound(stop), pace: :browse, mode: :practice(real) }, :paused)
  keep_move()
}

pub fn trade(shown: Exchange) {
  if @can_trade { press(shown) }
}

pub fn go_and_trade(shown: Trade) {
  if @can_go { @outing.walk.go(shown) }
}

fn press(shown: Exchange) {
  if @outing.walk.press(shown) { after_trade() }
}

fn after_trade() {
  keep_move()
  sound.traded(@outing.walk.market)
}

pub fn hurry() {
  if @phase == :walking { @outing.walk.hurry() }
}

pub fn pause() {
  claim @outing.walk.errand.ahead() is none

  @outing.walk.call_off_errand()
  if @phase == :walking { @phase = :paused }
}

pub fn resume() {
  if @phase != :paused { return }
  @phase = :walking
  mark_day_walked()
}

pub fn choose_pace(chosen: Pace) {
  @outing.pace = chosen
  if @mode is not :practice(_) { kept.keep_last_pace(chosen) }
  keep_pace()
}

// Lets a frame's time pass. The old hand trades at the counter, and always walks briskly.
pub fn step(seconds: F64) {
  if @mode is :watching
      and @outing.walk.stride >= counter
      and old_hand.choice(@outing.walk.market) is some(offer) {
    press(offer)
  }

  before = @outing.walk.progress()
  @outing.walk.advance(seconds, if @mode is :watching { :brisk } else { @pace })
  if @outing.walk.progress() != before { keep_move() }
  if @outing.walk.finish_errand() is not none { after_trade() }
  sound.walked(before.stop, @outing.walk.market)
}

pub fn show_receipt() { show(@outing, :closed) }

// The choices at the bell appear where Trade and Walk on were, so a click that was meant for the
// last stall would set one off. Like the open ground before a stall, this moment catches it.
action let_late_clicks_pass() {
  restart if running

  await sleep(1s)
}

pub live is_too_soon = let_late_clicks_pass.running

pub fn turn_receipt_over() { @is_going_over = not @is_going_over }

// This follows each move. A tab that's merely left open can't overwrite one that's being played.
fn keep_move() {
  claim if old @outing.mode is not :real(_) { kept.keep_real never called }

  kept.keep(@day, @outing)
  mark_day_walked()
}

fn mark_day_walked() {
  if @mode is not :watching { kept.mark_last_walked(@day.number) }
}

// This isn't a move, so it changes only the pace of what's kept, and only if that's this walk.
fn keep_pace() {
  claim if old @outing.mode is not :real(_) { kept.keep_real never called }

  left = kept.find_same(@day, @outing) else return
  kept.keep(@day, Outing { ..left, pace: @outing.pace })
}
