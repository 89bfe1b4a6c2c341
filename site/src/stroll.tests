import ./days { Day, DayNumber }
import ./helpers { Ship, gulls_rise, moments, news_of, played }

fn Stroll.run(edit self, seconds: F64, pace: Pace) {
  for _ in 0..(seconds * 100.0).to_int_clamped(0, 100_000) {
    @advance(0.01, pace)
    _ = @finish_errand()
  }
}

test "a press counts only alongside the stall" {
  var walk = Stroll([])
  offer = walk.market.offer() else panic("Orla takes Suns")
  walk.run(0.9, :stroll)
  expect not walk.press(offer)
  walk.run(0.1, :stroll)
  expect walk.press(offer)
  expect not walk.press(offer)
}

test "a browser waits at each stall until told to walk on" {
  var walk = Stroll([])
  walk.run(60.0, :browse)
  expect walk.market.stop == 0 and walk.is_waiting(:browse)
  walk.hurry()
  walk.run(60.0, :browse)
  expect walk.market.stop == 1 and walk.is_waiting(:browse)
}

test "hurrying over open ground stops at the stall ahead" {
  var walk = Stroll([])
  walk.hurry()
  walk.hurry()
  walk.run(1.0, :stroll)
  expect walk.market.stop == 0 and walk.is_alongside()
}

test "a very long frame moves on by one stall" {
  var walk = Stroll([])
  walk.advance(1000.0, :brisk)
  expect walk.market.stop == 1 and not walk.is_alongside()
}

// How many hundredths of a second it takes to get to this stop.
fn Stroll.time_to(edit self, stop: Int, pace: Pace) -> Int {
  var taken = 0
  while @market.stop < stop {
    @advance(0.001, pace)
    taken += 1
  }

  taken / 10
}

test "each pace takes its own time over a stop, and hurrying ends at the next stall" {
  var walk = Stroll([])
  expect walk.time_to(1, :stroll) == 320
  expect walk.time_to(2, :brisk) == 180

  // Half of stop 2 goes by in a hurry, and then three tenths of stop 3.
  walk.run(0.9, :brisk)
  walk.hurry()
  expect walk.time_to(3, :brisk) == 25
  expect walk.time_to(4, :brisk) == 15 + 126
}

type Press = trade | walk_on | go | pause | wait_a_little | wait_long

fn Stroll.obey(edit self, press: Press) {
  match press {
    :trade => if @market.offer() is some(offer) { _ = @press(offer) }
    :walk_on => @hurry()
    :go => if @market.offer_ahead() is some(ahead) { @go(ahead) }
    :pause => @call_off_errand()
    :wait_a_little => {
      @advance(0.1, :browse)
      _ = @finish_errand()
    }
    :wait_long => @run(2.0, :browse)
  }
}

test "a walk comes back as it was left, at any moment of any day" (
  ships: List<Ship>,
  presses: [Press; 300],
) {
  news = news_of(ships)
  var walk = Stroll(news)
  for press in presses {
    walk.obey(press)
    back = bring_back(news, walk.progress()) else panic("a real walk was refused")
    expect back.market == walk.market and back.is_alongside() == walk.is_alongside()
    expect back.stride <= walk.stride
  }
}

test "→ leads to the same stall after coming back, from open ground or from alongside" {
  (seconds, reached) = each((0.2, 0), (2.0, 1))
  var walk = Stroll([])
  walk.run(seconds, :browse)
  var back = bring_back([], walk.progress()) else panic("a real walk was refused")
  back.hurry()
  back.run(5.0, :browse)
  expect back.market.stop == reached
}

fn can_come_back(traded_at: List<Stop>, stop: Stop, is_alongside: Bool = true) -> Bool {
  bring_back([], Progress { traded_at, stop, is_alongside }) is not none
}

test "a walk that the rules don't allow doesn't come back" {
  expect can_come_back([0, 1], 1) and can_come_back([0, 1], 40, is_alongside: false)

  // Bram takes no Suns.
  expect not can_come_back([1], 7)

  // These trade twice in one visit, out of order, at a stall that's ahead, and after the bell.
  expect not can_come_back([0, 0], 7)
  expect not can_come_back([14, 4], 20)
  expect not can_come_back([4], 3)
  expect not can_come_back([40], 40, is_alongside: false)

  // These trade from open ground, and stand by a stall after the bell.
  expect not can_come_back([4], 4, is_alongside: false)
  expect not can_come_back([], 40)
}

test "a rewound walk is just where the player stood, and the same presses end it as before" (
  ships: List<Ship>,
  presses: [Bool; 40],
  stop: Stop,
) {
  seen = moments(news_of(ships), presses)
  walk = Stroll { market: seen.last() else panic("every day has a bell") }
  var again = walk.rewound(stop)
  expect again.market == seen.first_where(market => market.stop == stop)
  expect again.is_alongside() == (stop < 40)
  for is_pressed in presses[stop..] {
    if is_pressed { again.obey(:trade) }
    again.obey(:walk_on)
    again.obey(:wait_long)
  }

  expect again.market == walk.market
}

// A walk that has just come alongside this stop, after trades at those.
fn alongside(news: [News], presses: [Int], stop: Int) -> Stroll {
  Stroll { market: played(news, presses, until: stop), stride: open_ground }
}

test "an errand hurries to its stall, trades, and goes on at the usual pace" {
  (pace, rest_of_the_stop) = each((Pace.stroll, 2.24), (Pace.brisk, 1.26))
  var walk = alongside([], [], 1)
  walk.obey(:go)

  // Nell is three stops on, at half a second each.
  walk.run(1.45, pace)
  expect walk.market.trades.is_empty()
  walk.run(0.1, pace)
  expect walk.progress() == Progress { traded_at: [4], stop: 4, is_alongside: true }
  walk.run(rest_of_the_stop - 0.1, pace)
  expect walk.market.stop == 4
  walk.run(0.2, pace)
  expect walk.market.stop == 5
}

test "an errand is refused on open ground, and for any trade but the one that's ahead" {
  var walk = Stroll { market: played([], [], until: 1) }
  nells = walk.market.offer_ahead() else panic("Nell takes Suns")
  walk.go(nells)
  expect walk.errand is :idle

  // A lap later Nell's board is the same, but it's another visit.
  walk = alongside([], [], 11)
  walk.go(nells)
  expect walk.errand is :idle and walk.market.offer_ahead()?.exchange == nells.exchange
}

test "an errand makes no trade at a rate that has changed, for better or for worse" {
  // Nell hears at stop 14, just as the walker comes by.
  (worth, coins) = each((90, 107), (140, 69))
  news = [News { ..gulls_rise, lands: 4, currency: :ember, worth }]
  var walk = alongside(news, [], 11)
  walk.obey(:go)
  walk.run(60.0, :browse)
  expect walk.progress() == Progress { traded_at: [], stop: 14, is_alongside: true }
  expect walk.errand is :missed(planned) and planned.exchange.received.coins == 86
  expect walk.market.offer()?.received.coins == coins
}

test "an errand makes no trade at a rate that has changed and come back" {
  // Nell hears of a fall at stop 12, and at stop 13 that it's over.
  fall = News { lands: 2, currency: :ember, was: 112, worth: 90 }
  var walk = alongside([fall, News { ..fall, lands: 3, was: 90, worth: 112 }], [], 11)
  walk.obey(:go)
  walk.run(60.0, :browse)
  expect walk.progress() == Progress { traded_at: [], stop: 14, is_alongside: true }
  expect walk.errand is :missed(planned) and planned.exchange == walk.market.offer()
}

test "an errand still trades if the board is rechalked with the same rate" {
  var walk = alongside([News { lands: 2, currency: :ember, was: 112, worth: 112 }], [], 11)
  walk.obey(:go)
  walk.run(60.0, :browse)
  expect walk.progress() == Progress { traded_at: [14], stop: 14, is_alongside: true }
}

test "calling off an errand ends its hurry, but leaves that of a plain Walk on" {
  (press, reached) = each((Press.go, 1), (Press.walk_on, 2))
  var walk = alongside([], [], 1)
  walk.obey(press)
  walk.obey(:pause)
  walk.run(60.0, :browse)
  expect walk.progress() == Progress { traded_at: [], stop: reached, is_alongside: true }
}

test "calling off an errand also ends a Walk on that was pressed before it" {
  var walk = alongside([], [], 1)
  for press in [Press.walk_on, :go, :pause] { walk.obey(press) }
  walk.run(60.0, :browse)
  expect walk.progress() == Progress { traded_at: [], stop: 1, is_alongside: true }
}

test "after any presses, each errand has made at most the trade that it named, as if by hand" (
  number: DayNumber,
  presses: [Press; 300],
) {
  news = Day(number).news
  var walk = Stroll(news), named: Trade? = none, pressed_at = 0
  for press in presses {
    before = copy walk
    walk.obey(press)
    if press == :go and named is none and before.is_alongside() {
      named = before.market.offer_ahead()
      pressed_at = before.market.stop
    }

    if press == :pause { named = none }
    made = walk.market.trades[before.market.trades.size..]
    if named is some(it) and (walk.market.stop, walk.is_alongside()) >= (it.stop, true) {
      traded_at = trade_stops(before.market).map(stop => Int(stop))
      var has_held = true
      for stop in pressed_at..=it.stop {
        board = played(news, traded_at, until: stop).board_at(it.stop)
        if board.quote(it.exchange.paid.currency)?.rate != it.exchange.rate { has_held = false }
      }

      expect made == if has_held { [it][..] } else { [] }
      expect walk.market.stop == it.stop
      named = none
    } else if press != :trade {
      expect made.is_empty()
    }

    expect walk.errand.ahead() == named
  }
}
