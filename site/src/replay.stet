// Playing a day again from the stops at which the player traded. That's how a kept walk is brought
// back, so no purse or rate is ever taken on trust from the browser's storage. The old hand, the
// turning points and rewind.stet also play a stall at a time, by `moved_on`.
import ./market { Market, Stop }
import ./news { News }

// Whether trading and walking lead to this market from the start of its day.
pub spec fn is_reachable(market: Market) -> Bool {
  decreases market.stop + market.trades.size

  identical(market, Market(market.news)) or any before: Market {
    (market.is_one_trade_after(before) or market.is_one_stop_after(before)) and is_reachable(before)
  }
}

// Whether a player could get to this market at `stop`, by trading at just these stops.
spec fn is_played(market: Market, news: [News], traded_at: [Stop], stop: Stop) -> Bool {
  is_reachable(market)
    and market.news == news
    and market.stop == stop
    and trade_stops(market) == traded_at
}

pub fn trade_stops(market: Market) -> List<Stop> { market.trades.map(trade => trade.stop) }

// The market at `stop`, after trades at just these stops. It's none if the rules don't allow them.
pub fn replay(news: [News], traded_at: [Stop], stop: Stop) -> Market? {
  claim if result is some(back) { is_played(back, news, traded_at, stop) }

  // Whatever market a player left, this is that market.
  claim every left: Market {
    if is_played(left, news, traded_at, stop) { result == left }
  }

  if traded_at.last() != stop { return arrive(news, traded_at, stop) }
  earlier = traded_at[..traded_at.size - 1]
  prove every left: Market {
    if is_played(left, news, traded_at, stop) {
      any before: Market {
        left.is_one_trade_after(before)
          and is_played(before, news, earlier, stop)
          and not before.has_traded_here()
      }
    }
  }

  var market = try arrive(news, earlier, stop)
  _ = market.accept(try market.offer())
  market
}

// The same, before any trade at that stop.
fn arrive(news: [News], traded_at: [Stop], stop: Stop) -> Market? {
  claim if result is some(back) { is_played(back, news, traded_at, stop) }
  claim every left: Market {
    if is_played(left, news, traded_at, stop) and not left.has_traded_here() { result == left }
  }

  if stop == 0 {
    return if traded_at.is_empty() { Market(news) } else { none }
  }

  var market = try replay(news, traded_at, stop - 1)
  spec before = market
  market.walk_on()
  prove every other: Market {
    if other.is_one_stop_after(before) { other == market }
  } by {
    one_way_on(before, other, market)
  }

  market
}

// Walking on from a market can lead to only one other.
pub proof fn one_way_on(before: Market, one: Market, another: Market) {
  claim if one.is_one_stop_after(before) and another.is_one_stop_after(before) { one == another }
}

pub fn has_traded_at(walk: Market, stop: Int) -> Bool {
  claim result == any trade in walk.trades { trade.stop == stop }

  walk.trades.any(trade => trade.stop == stop)
}

// The market at the next stop, after taking any offer that's here or passing it by.
pub fn moved_on(take market: Market, is_trading: Bool) -> Market {
  claim is_moved_on(result, market, is_trading)

  var next = market
  if is_trading and next.offer() is some(offer) { _ = next.accept(offer) }
  next.walk_on()
  next
}

pub spec fn is_moved_on(next: Market, market: Market, is_trading: Bool) -> Bool {
  if market.is_closed() {
    identical(next, market)
  } else if is_trading and market.offer() is not none {
    any traded: Market {
      traded.is_one_trade_after(market) and next.is_one_stop_after(traded)
    }
  } else {
    next.is_one_stop_after(market)
  }
}
