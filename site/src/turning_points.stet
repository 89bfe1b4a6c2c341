// Where a walk parted from the old hand's way, and what each parting was worth.
import ./coins { Exchange, Purse }
import ./market { Market, Stop, Trade }
import ./old_hand
import ./replay { has_traded_at, is_reachable, moved_on, trade_stops }
import ./rewind { is_on_the_way, is_where_they_stood, same_choice_same_market }
import ./stroll { Stroll }

// An offer where the player chose otherwise than the old hand would have.
pub data TurningPoint {
  key stop: Stop,
  offer: Exchange,
  was_taken: Bool,
  // What the old hand would have finished with, taking over after each choice.
  after_its_choice: Purse,
  after_mine: Purse,
  // The old hand's trades from this stall on, up to its first return to Suns.
  route: List<Trade>,
}

// A cost is less than 0.
pub fn TurningPoint.gain(self) -> Int { @after_mine.score() - @after_its_choice.score() }

pub fn turning_points(walk: Market) -> List<TurningPoint> {
  // Par, less the costs, plus the gains, is exactly the walk's result.
  claim if is_reachable(walk) and walk.is_closed() {
    old_hand.ending(Market(walk.news)).score() + result.sum(it => it.gain()) == walk.purse.score()
  }

  claim every later in 1..result.size { result[later - 1].stop < result[later].stop }

  // Wherever the player stood, there's a point just if they chose otherwise, and it's true.
  claim every then: Market {
    if is_on_the_way(then, walk) { is_told_by(result, then, has_traded_at(walk, then.stop)) }
  }

  var points = List<TurningPoint>(), stood = Market(walk.news)
  while not stood.is_closed() {
    invariant is_where_they_stood(stood, walk)
    invariant old_hand.ending(Market(walk.news)).score() + points.sum(it => it.gain())
      == old_hand.ending(stood).score()
    invariant every it in points { it.stop < stood.stop }
    invariant every then: Market {
      if is_on_the_way(then, walk) and then.stop < stood.stop {
        is_told_by(points, then, has_traded_at(walk, then.stop))
      }
    }

    was_taken = stood.offer() is not none and has_traded_at(walk, stood.stop)
    next = moved_on(stood, was_taken)
    proof same_choice_same_market(stood, next, walk)
    if was_taken != old_hand.would_trade(stood) { points.push(turning_point(stood, was_taken)) }
    stood = next
  }

  points
}

spec fn is_told_by(points: [TurningPoint], stood: Market, was_taken: Bool) -> Bool {
  (any it in points { it.stop == stood.stop }) == chose_otherwise(stood, was_taken)
    and every it in points {
      if it.stop == stood.stop { is_true_of(it, stood, was_taken) }
    }
}

spec fn chose_otherwise(stood: Market, was_taken: Bool) -> Bool {
  stood.offer() is not none and was_taken != old_hand.would_trade(stood)
}

spec fn is_true_of(point: TurningPoint, stood: Market, was_taken: Bool) -> Bool {
  point.stop == stood.stop
    and point.offer == stood.offer()
    and point.was_taken == was_taken
    and point.after_its_choice == old_hand.ending(stood)
    and point.after_mine == old_hand.ending(moved_on(stood, was_taken))
}

fn turning_point(stood: Market, was_taken: Bool) -> TurningPoint {
  require stood.offer() is not none
  claim is_true_of(result, stood, was_taken)

  offer = stood.offer() else panic("a choice is made at an offer")
  its_day = old_hand.take_over(stood)
  TurningPoint {
    stop: stood.stop,
    offer,
    was_taken,
    after_its_choice: its_day.purse,
    after_mine: old_hand.take_over(moved_on(stood, was_taken)).purse,
    route: until_home(its_day.trades.filter(trade => trade.stop >= stood.stop)),
  }
}

fn until_home(trades: [Trade]) -> List<Trade> {
  home = trades.find_where(trade => trade.exchange.received.is_home()) else return trades
  trades[..=home]
}

// The position of the greatest cost, which is the earliest on a tie. It's none if nothing cost.
pub fn costliest(points: [TurningPoint]) -> Size? {
  claim (result is none) == every it in points { it.gain() >= 0 }
  claim if result is some(marked) {
    marked < points.size and every i, it in points {
      if i < marked {
        it.gain() > points[marked].gain()
      } else {
        it.gain() >= points[marked].gain()
      }
    }
  }

  least = try points.map(point => point.gain()).min()
  if least < 0 { points.find_where(point => point.gain() == least) } else { none }
}

// A practice begins at a turning point or a trade of a finished walk, and can go any way from
// there.
pub fn could_be_practice(practice: Stroll, real: Market) -> Bool {
  if not real.is_closed() { return false }
  starts = turning_points(real).map(point => point.stop) + trade_stops(real)
  earliest = starts.min() else return false
  (practice.market.stop, practice.is_alongside()) >= (earliest, true)
    and practice.market.trades.all(trade => trade.stop >= earliest)
}
