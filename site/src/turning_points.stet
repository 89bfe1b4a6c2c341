// Where a walk parted from the old hand's way, and what each parting was worth.
import ./coins { Exchange, Purse }
import ./market { Market, Stop, Trade, closing_stop }
import ./old_hand
import ./replay { has_traded_at, moved_on, rewind, trade_stops }
import ./stroll { Stroll }

// An offer where the player chose otherwise than the old hand would have.
pub data TurningPoint {
  key stop: Stop,
  offer: Exchange,
  was_taken: Bool,
  // What the old hand would have finished with, taking over after each choice.
  after_its_choice: Purse,
  after_mine: Purse,
  // The old hand's trades from this stall on, up to its first return to Suns.
  route: List<Trade>,
}

// A cost is less than 0.
pub fn TurningPoint.gain(self) -> Int { @after_mine.score() - @after_its_choice.score() }

pub fn turning_points(walk: Market) -> List<TurningPoint> {
  var points = List<TurningPoint>()
  for stop in 0..closing_stop {
    if turning_point(rewind(walk, stop), has_traded_at(walk, stop)) is some(point) {
      points.push(point)
    }
  }

  points
}

// This is none if the stall has no offer, or the old hand would have chosen alike.
fn turning_point(stood: Market, was_taken: Bool) -> TurningPoint? {
  offer = try stood.offer()
  if was_taken == (old_hand.choice(stood) is not none) { return none }
  its_day = old_hand.take_over(stood)
  TurningPoint {
    stop: stood.stop,
    offer,
    was_taken,
    after_its_choice: its_day.purse,
    after_mine: old_hand.take_over(moved_on(stood, was_taken)).purse,
    route: until_home(its_day.trades.filter(trade => trade.stop >= stood.stop)),
  }
}

fn until_home(trades: [Trade]) -> List<Trade> {
  home = trades.find_where(trade => trade.exchange.received.is_home()) else return trades
  trades[..=home]
}

// The position of the greatest cost, which is the earliest on a tie. It's none if nothing cost.
pub fn costliest(points: [TurningPoint]) -> Size? {
  least = try points.map(point => point.gain()).min()
  if least < 0 { points.find_where(point => point.gain() == least) } else { none }
}

// A practice begins at a turning point or a trade of a finished walk, and can go any way from
// there.
pub fn could_be_practice(practice: Stroll, real: Market) -> Bool {
  if not real.is_closed() { return false }
  starts = turning_points(real).map(point => point.stop) + trade_stops(real)
  earliest = starts.min() else return false
  (practice.market.stop, practice.is_alongside()) >= (earliest, true)
    and practice.market.trades.all(trade => trade.stop >= earliest)
}
