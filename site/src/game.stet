// What the page knows, and everything that changes it.
import router
import storage
import ./coins { Exchange, Purse }
import ./days { Day, DayNumber }
import ./kept
import ./ledger { Ledger }
import ./market { Stop, Trade }
import ./old_hand
import ./outing { Mode, Outing }
import ./receipt { Receipt }
import ./sound
import ./stroll { Pace, Stroll, counter, longest_frame }

pub type Phase = welcome | walking | paused | closed

pub live ledger = storage.slot("ledger", Ledger {}, shows_notice: false)

pub var day = Day(day_to_open())
pub var outing = Outing { walk: Stroll(@day.news), pace: kept.last_pace.value, mode: :real(0) }
pub var phase = Phase.welcome

// This is true while the turning points show in the receipt's place.
pub var is_going_over = false

// The walk is always through the news of the day that's named, and its result is shown only at the
// bell.
tested claim @outing.walk.market.news == @day.news
tested claim (@phase == :closed) == @outing.walk.market.is_closed()

// No errand outlasts a pause or the day, and the old hand is never sent on one.
tested claim @outing.walk.errand.ahead() is none or (@phase == :walking and @mode is not :watching)

// The walk changes in every frame, so views that don't move follow these.
pub live mode = @outing.mode
pub live pace = @outing.pace
pub live market = @outing.walk.market
pub live is_alongside = @outing.walk.is_alongside()
pub live errand = @outing.walk.errand

pub live can_trade =
  @phase == :walking and @mode is not :watching and @is_alongside and @market.offer() is not none

pub live can_go = @phase == :walking and @mode is not :watching and @outing.walk.can_go()

fn day_in_address() -> DayNumber? { DayNumber.of(try router.query("day")?.to_int()) }

fn day_to_open() -> DayNumber {
  day_in_address() else kept.day_to_finish() else @ledger.value.first_day_to_win()
}

task show_first_day { reopen_day() }

// Opens the address's day as a newly loaded page would, from all that's kept by now.
pub fn open_afresh() {
  kept.drop_outdated()
  kept.last_pace.read_again()
  open(Day(day_to_open()), kept.last_pace.value)
}

// The pace in use is this tab's own, so a choice in another tab can't put a clock on a walk here.
pub fn open_day(number: DayNumber) { open(Day(number), @outing.pace_in_use()) }

pub fn reopen_day() { open(@day, @outing.pace_in_use()) }

// Shows a day as the player left it, and its real walk's pace is then the one that was last in use.
// A day with no walk opens at its welcome, at `pace`.
fn open(opened: Day, pace: Pace) {
  @day = opened
  if day_in_address() != @day.number { router.replace("?day={@day.number}") }
  if kept.find(@day) is some(left) {
    kept.keep_last_pace(left.pace_in_use())
    show(left, if left.walk.market.is_closed() { :closed } else { :paused })
  } else {
    show(Outing { walk: Stroll(@day.news), pace, mode: :real(0) }, :welcome)
  }
}

fn show(shown: Outing, phase: Phase) {
  @outing = shown
  @phase = phase
  @is_going_over = false
  if phase == :paused { scroll_once_drawn() }
  if phase == :closed { let_late_clicks_pass() }
}

action scroll_once_drawn() {
  restart if running

  // After a reload or Back, the page's old scroll is put back first.
  _ = await Window.next_frame()
  scroll_to_the_offer()
}

// An upright window scrolls the page, and a wide one only the panel.
fn scroll_to_the_offer() {
  Window.scroll("html", 0, 0)
  Window.scroll("panel", 0, 0)
}

pub fn start() {
  set_out(:real(Clock.now().ms()))
  keep_move()
}

pub fn watch() { set_out(:watching) }

fn set_out(mode: Mode) {
  show(Outing { walk: Stroll(@day.news), pace: @outing.pace_in_use(), mode }, :walking)
}

// The walk that's kept may be another tab's, and starting over forgets that too.
pub fn has_trades_to_lose() -> Bool {
  if @mode is :watching { return false }
  not @outing.walk.market.trades.is_empty()
    or (kept.find_real(@day) is some(left) and not left.walk.market.trades.is_empty())
}

// Starting over from the old hand's walk only stops the watching.
pub fn start_over() {
  claim if old @outing.mode is not :real(_) { kept.forget_real never called }

  if @outing.mode is :real(_) { kept.forget_real(@day.number) }
  reopen_day()
}

// This follows each move. A tab that's merely left open can't overwrite one that's being played.
fn keep_move() {
  claim if old @outing.mode is not :real(_) { kept.keep_real never called }

  kept.keep(@day, @outing)
  mark_day_walked()
}

fn mark_day_walked() {
  if @mode is not :watching { kept.mark_last_walked(@day.number) }
}

// Goes back to this stall of the walk whose receipt is showing, which may itself be a practice.
pub fn practice_from(stop: Stop) {
  real = @outing.real_walk() else panic("the old hand's receipt has no practice")
  show(Outing { walk: @outing.walk.rewound(stop), pace: :browse, mode: :practice(real) }, :paused)
  keep_move()
}

pub fn back_to_my_walk() {
  kept.forget_practice(@day.number)
  reopen_day()
}

pub fn turn_receipt_over() { @is_going_over = not @is_going_over }

pub fn trade(shown: Exchange) {
  if @can_trade { press(shown) }
}

pub fn go_and_trade(shown: Trade) {
  if @can_go { @outing.walk.go(shown) }
}

fn press(shown: Exchange) {
  if @outing.walk.press(shown) { after_trade(shown) }
}

fn after_trade(made: Exchange) {
  keep_move()
  sound.coins()
  if made.received.is_home() and Receipt(@outing.walk.market).loops.last() is some(closed) {
    sound.loop_closed(closed.gain() > 0)
  }
}

pub fn hurry() {
  if @phase == :walking { @outing.walk.hurry() }
}

pub fn pause() {
  claim @outing.walk.errand.ahead() is none

  @outing.walk.call_off_errand()
  if @phase == :walking { @phase = :paused }
}

pub fn resume() {
  if @phase != :paused { return }
  @phase = :walking
  mark_day_walked()
}

pub fn choose_pace(chosen: Pace) {
  @outing.pace = chosen
  if @mode is not :practice(_) { kept.keep_last_pace(chosen) }
  keep_pace()
}

// This isn't a move, so it changes only the pace of what's kept, and only if that's this walk.
fn keep_pace() {
  claim if old @outing.mode is not :real(_) { kept.keep_real never called }

  left = kept.find_same(@day, @outing) else return
  kept.keep(@day, Outing { ..left, pace: @outing.pace })
}

task keep_walking {
  run while @phase == :walking

  scroll_to_the_offer()
  await walk_to_the_bell()
  ring_bell()
}

fn walk_to_the_bell() {
  // Lost time is never made up by advancing twice with no frame between, which could skip a stall.
  claim before Stroll.advance(_, _, _) {
    after Stroll.advance(_, _, _) returned _ { Window.next_frame returned _ }
  }

  var last_frame = await Window.next_frame()
  while not @outing.walk.market.is_closed() {
    now = await Window.next_frame()
    step(min((now - last_frame) / 1000.0, longest_frame))
    last_frame = now
  }
}

fn ring_bell() {
  if @outing.mode is :real(_) { record_result() }
  @phase = :closed
  let_late_clicks_pass()
  sound.closing_bell()
}

fn record_result() {
  proved require @outing.mode is :real(_)

  (played, purse) = (@day, @outing.walk.market.purse)
  @ledger.change(it => it.record(played, purse))
}

// The choices at the bell appear where Trade and Walk on were, so a click that was meant for the
// last stall would set one off. Like the open ground before a stall, this moment catches it.
action let_late_clicks_pass() {
  restart if running

  await sleep(1s)
}

pub live is_too_soon = let_late_clicks_pass.running

fn step(seconds: F64) {
  if @mode is :watching
      and @outing.walk.stride >= counter
      and old_hand.choice(@outing.walk.market) is some(offer) {
    press(offer)
  }

  before = @outing.walk.progress()
  @outing.walk.advance(seconds, if @mode is :watching { :brisk } else { @pace })
  if @outing.walk.progress() != before { keep_move() }
  if @outing.walk.finish_errand() is some(made) { after_trade(made) }
  if @day.news.any(item => before.stop < item.lands <= @outing.walk.market.stop) {
    sound.ships_bell()
  }
}

task pause_when_away {
  loop {
    await Window.wait_for(["blur", "visibilitychange"])
    pause()
  }
}
