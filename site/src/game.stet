// What the page knows, and everything that changes it.
import ./coins { Exchange }
import ./days { Day }
import ./stroll { Pace, Stroll }

pub type Phase = welcome | walking | paused | closed

pub var day = Day(1)
pub var walk = Stroll(@day.news)
pub var phase = Phase.welcome
pub var pace = Pace.stroll

// The walk changes in every frame, so views that don't move follow these.
pub live market = @walk.market
pub live is_alongside = @walk.is_alongside()
pub live can_trade = @phase == :walking and @is_alongside and @market.offer() is not none

pub fn start() {
  @walk = Stroll(@day.news)
  @phase = :walking
}

pub fn trade(shown: Exchange) {
  if @can_trade { _ = @walk.press(shown) }
}

pub fn hurry() {
  if @phase == :walking { @walk.hurry() }
}

pub fn pause() {
  if @phase == :walking { @phase = :paused }
}

pub fn resume() {
  if @phase == :paused { @phase = :walking }
}

pub fn choose_pace(chosen: Pace) { @pace = chosen }

task keep_walking {
  run while @phase == :walking

  var last_frame = await Window.next_frame()
  while not @walk.market.is_closed() {
    now = await Window.next_frame()

    // A stutter shouldn't cost the player an offer, so a long gap counts as a short one.
    @walk.advance(min(now - last_frame, 100.0) / 1000.0, @pace)
    last_frame = now
  }

  @phase = :closed
}

task pause_when_away {
  loop {
    await Window.wait_for(["blur", "visibilitychange"])
    pause()
  }
}
