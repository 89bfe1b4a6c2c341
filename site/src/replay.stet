// A market is kept as the stops at which the player traded, and brought back by playing those
// again. So no purse or rate is ever taken on trust from the browser's storage.
import ./market { Market, Stop }
import ./news { News }

// Whether trading and walking lead to this market from the start of its day.
pub spec fn is_reachable(market: Market) -> Bool {
  decreases market.stop + market.trades.size

  identical(market, Market(market.news)) or any before: Market {
    (market.is_one_trade_after(before) or market.is_one_stop_after(before)) and is_reachable(before)
  }
}

// Whether a player could get to this market at `stop`, by trading at just these stops.
spec fn is_played(market: Market, news: [News], traded_at: [Stop], stop: Stop) -> Bool {
  is_reachable(market)
    and market.news == news
    and market.stop == stop
    and trade_stops(market) == traded_at
}

pub fn trade_stops(market: Market) -> List<Stop> { market.trades.map(trade => trade.stop) }

// The market at `stop`, after trades at just these stops. It's none if the rules don't allow them.
pub fn replay(news: [News], traded_at: [Stop], stop: Stop) -> Market? {
  claim if result is some(back) { is_played(back, news, traded_at, stop) }

  // Whatever market a player left, this is that market.
  claim every left: Market {
    if is_played(left, news, traded_at, stop) { result == left }
  }

  if traded_at.last() != stop { return arrive(news, traded_at, stop) }
  earlier = traded_at[..traded_at.size - 1]
  prove every left: Market {
    if is_played(left, news, traded_at, stop) {
      any before: Market {
        left.is_one_trade_after(before)
          and is_played(before, news, earlier, stop)
          and not before.has_traded_here()
      }
    }
  }

  var market = try arrive(news, earlier, stop)
  _ = market.accept(try market.offer())
  market
}

// The same, before any trade at that stop.
fn arrive(news: [News], traded_at: [Stop], stop: Stop) -> Market? {
  claim if result is some(back) { is_played(back, news, traded_at, stop) }
  claim every left: Market {
    if is_played(left, news, traded_at, stop) and not left.has_traded_here() { result == left }
  }

  if stop == 0 {
    return if traded_at.is_empty() { Market(news) } else { none }
  }

  var market = try replay(news, traded_at, stop - 1)
  spec before = market
  market.walk_on()
  prove every other: Market {
    if other.is_one_stop_after(before) { other == market }
  } by {
    one_way_on(before, other, market)
  }

  market
}

// Walking on from a market can lead to only one other.
proof fn one_way_on(before: Market, one: Market, another: Market) {
  claim if one.is_one_stop_after(before) and another.is_one_stop_after(before) { one == another }
}

pub fn has_traded_at(walk: Market, stop: Int) -> Bool {
  claim result == any trade in walk.trades { trade.stop == stop }

  walk.trades.any(trade => trade.stop == stop)
}

// The market at the next stop, after taking any offer that's here or passing it by.
pub fn moved_on(take market: Market, is_trading: Bool) -> Market {
  claim is_moved_on(result, market, is_trading)

  var next = market
  if is_trading and next.offer() is some(offer) { _ = next.accept(offer) }
  next.walk_on()
  next
}

pub spec fn is_moved_on(next: Market, market: Market, is_trading: Bool) -> Bool {
  if market.is_closed() {
    identical(next, market)
  } else if is_trading and market.offer() is not none {
    any traded: Market {
      traded.is_one_trade_after(market) and next.is_one_stop_after(traded)
    }
  } else {
    next.is_one_stop_after(market)
  }
}

// Whether the player came to this market, before any deal at its stop, by the same choices as in
// `walk`.
pub spec fn is_on_the_way(then: Market, walk: Market) -> Bool {
  is_reachable(then)
    and then.news == walk.news
    and not then.has_traded_here()
    and every stop in 0..then.stop { has_traded_at(then, stop) == has_traded_at(walk, stop) }
}

// Whether this is just the market that the player came to at its stop, on the way through `walk`.
pub spec fn is_where_they_stood(market: Market, walk: Market) -> Bool {
  is_reachable(market)
    and market.news == walk.news
    and not market.has_traded_here()
    and every then: Market {
      if is_on_the_way(then, walk) and then.stop == market.stop { then == market }
    }
}

// Making the player's choice again leads to where they stood next.
pub proof fn same_choice_same_market(market: Market, next: Market, walk: Market) {
  require is_where_they_stood(market, walk) and not market.is_closed()
  require is_moved_on(next, market, has_traded_at(walk, market.stop))
  claim is_where_they_stood(next, walk) and next.stop == market.stop + 1

  prove is_reachable(next)
  prove every then: Market {
    if is_on_the_way(then, walk) and then.stop == next.stop { then == next }
  } by {
    if is_on_the_way(then, walk) and then.stop == next.stop {
      prove any left: Market { is_reachable(left) and then.is_one_stop_after(left) }
      prove every left: Market {
        if is_reachable(left) and then.is_one_stop_after(left) { then == next }
      } by {
        if is_reachable(left) and then.is_one_stop_after(left) {
          prove every stop in 0..=left.stop {
            has_traded_at(left, stop) == has_traded_at(walk, stop)
          }

          same_choice_at_the_stall(market, left, walk)
          prove next.is_one_stop_after(left)
          one_way_on(left, then, next)
        }
      }
    }
  }
}

// The player left the stall with the market that they came to, or the one that its trade makes.
proof fn same_choice_at_the_stall(market: Market, left: Market, walk: Market) {
  require is_where_they_stood(market, walk)
  require is_reachable(left) and left.news == walk.news and left.stop == market.stop
  require every stop in 0..=left.stop { has_traded_at(left, stop) == has_traded_at(walk, stop) }
  claim if has_traded_at(walk, market.stop) {
    left.is_one_trade_after(market)
  } else {
    left == market
  }

  claim every traded: Market {
    if has_traded_at(walk, market.stop) and traded.is_one_trade_after(market) { traded == left }
  }

  prove has_traded_at(left, left.stop) == left.has_traded_here()

  if left.has_traded_here() {
    prove any before: Market { left.is_one_trade_after(before) and is_reachable(before) }
    prove every before: Market {
      if left.is_one_trade_after(before) and is_reachable(before) { is_on_the_way(before, walk) }
    } by {
      if left.is_one_trade_after(before) { one_trade_more(before, left) }
    }

    prove left.is_one_trade_after(market)
  } else {
    prove is_on_the_way(left, walk)
  }
}

proof fn one_trade_more(before: Market, after: Market) {
  claim if after.is_one_trade_after(before) {
    not before.has_traded_here()
      and every stop in 0..before.stop { has_traded_at(before, stop) == has_traded_at(after, stop) }
  }
}

// The market as this walk found it at `stop`, before any deal there.
pub fn rewind(walk: Market, stop: Stop) -> Market {
  claim result.stop == stop and is_where_they_stood(result, walk)

  var market = Market(walk.news)
  for earlier in 0..stop {
    invariant market.stop == earlier and is_where_they_stood(market, walk)

    spec before = market
    market = moved_on(market, has_traded_at(walk, earlier))
    proof same_choice_same_market(before, market, walk)
  }

  market
}
