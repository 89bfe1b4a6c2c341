import ./days { Day, DayNumber }
import ./helpers { played }
import ./market { visit_text }
import ./stroll { Progress, bring_back }

fn points_of(day: DayNumber, presses: [Int]) -> List<TurningPoint> {
  turning_points(played(Day(day).news, presses))
}

fn figures(points: [TurningPoint]) -> List<(Int, Bool, Int, Int)> {
  points.map(it => (it.stop, it.was_taken, it.after_its_choice.score(), it.after_mine.score()))
}

fn route_text(point: TurningPoint) -> Text {
  point.route.map(it => "{visit_text(it.stop)}: {it.exchange.received.text()}").join(" | ")
}

test "three passes at Idris make the gap between 207 and 111" {
  points = points_of(1, [4, 14])
  expect figures(points) == [(15, false, 207, 162), (25, false, 162, 122), (35, false, 122, 111)]
  expect points.map(it => it.offer.received.text()) == ["135 Gulls", "115 Gulls", "94 Gulls"]
  expect costliest(points) == 0
  expect points[0].route.map(it => it.stop) == [15, 22, 23, 24]
  expect route_text(points[0]).ends_with("Nell, lap 3: 142 Suns")
}

test "a choice can gain on the old hand, which doesn't know what's coming" {
  points = points_of(2, [4, 13, 22, 36, 37, 38, 39])
  expect figures(points)
    == [(7, false, 209, 225), (19, false, 225, 205), (22, true, 205, 169), (35, false, 169, 127)]
  expect costliest(points) == 3
}

test "a finish outside Suns counts as 0" {
  points = points_of(1, [4, 14, 39])
  expect figures(points) == figures(points_of(1, [4, 14])) + [(39, true, 111, 0)]
  expect points[3].after_mine.text() == "138 Ferns" and points[3].route.is_empty()
  expect costliest(points) == 3
}

test "the old hand's own walk has no turning points" {
  presses = [4, 14, 15, 22, 23, 24, 25, 26, 34, 35, 36, 37, 38, 39]
  expect points_of(1, presses).is_empty() and costliest([]) is none
  expect figures(points_of(1, presses[..9])) == [(35, false, 207, 189)]
}

test "where the old hand would have waited, its route begins at a later stall" {
  points = points_of(1, [4, 13, 19])
  expect costliest(points) == 0 and figures(points[..1]) == [(13, true, 207, 160)]
  expect route_text(points[0]) == "Nell, lap 2: 111 Suns"
}

test "a choice that made no difference is listed too" {
  points = points_of(12, List.filled_by(40, stop => stop))
  expect figures(points[..2]) == [(0, true, 254, 241), (2, true, 241, 241)]
}

test "the earliest of two equal costs is marked, and a gain or a 0 never is" {
  point = points_of(1, [4, 14])[0]
  (cost, gain, level) = (
    point,
    TurningPoint { ..point, after_mine: Purse { currency: :sun, coins: 300 } },
    TurningPoint { ..point, after_mine: point.after_its_choice },
  )
  expect costliest([gain, cost, level, cost]) == 1
  expect costliest([gain, level]) is none
}

test "a practice can't have begun before the first turning point or trade" {
  news = Day(1).news
  (traded_at, stop, is_alongside, is_possible) = each<(List<Stop>, Stop, Bool, Bool)>(
    ([], 4, true, true),
    ([5], 40, false, true),
    ([], 4, false, false),
    ([], 3, true, false),
    ([0], 20, true, false),
  )
  practice = bring_back(news, Progress { traded_at, stop, is_alongside }) else panic("refused")

  // Nell 1 is a trade of the first walk, and a turning point of the second.
  expect could_be_practice(practice, played(news, [4, 14])) == is_possible
  expect could_be_practice(practice, played(news, [])) == is_possible
  expect not could_be_practice(practice, played(news, [4, 14], until: 39))
}

// A slow model of the old hand's day from here. At each stall it chooses afresh, and is told only
// of news that has landed.
fn slow_finish(start: Market) -> Market {
  var market = start
  for _ in start.stop..40 {
    if old_hand.choice(market.as_known()) is some(offer) { _ = market.accept(offer) }
    market.walk_on()
  }

  market
}

test "on any day, the points match a plain model, and lead from par to the result" (
  number: DayNumber,
  presses: [Bool; 40],
) {
  day = Day(number)
  var market = Market(day.news), expected = List<TurningPoint>()
  for stop, was_taken in presses {
    if market.offer() is some(offer) {
      var traded = market, passed = market
      _ = traded.accept(offer)
      passed.walk_on()
      if was_taken != (old_hand.choice(market.as_known()) == offer) {
        (mine, its) = if was_taken { (traded, passed) } else { (passed, traded) }
        var route = List<Trade>()
        for trade in slow_finish(its).trades[market.trades.size..] {
          route.push(trade)
          if trade.exchange.received.currency == :sun { break }
        }

        (after_its_choice, after_mine) = (slow_finish(its).purse, slow_finish(mine).purse)
        expected.push(TurningPoint { stop, offer, was_taken, after_its_choice, after_mine, route })
      }

      if was_taken { market = traded }
    }

    market.walk_on()
  }

  points = turning_points(market)
  expect points == expected
  expect day.par + points.sum(point => point.gain()) == market.purse.score()
}
