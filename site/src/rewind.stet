// Going back to where the player stood at an earlier stop of a walk, for a practice or a turning
// point. The code is `rewind`, at the end, and the rest proves that it finds that very market.
import ./market { Market, Stop }
import ./replay { has_traded_at, is_moved_on, is_reachable, moved_on, one_way_on }

// Whether the player came to this market, before any deal at its stop, by the same choices as in
// `walk`.
pub spec fn is_on_the_way(then: Market, walk: Market) -> Bool {
  is_reachable(then)
    and then.news == walk.news
    and not then.has_traded_here()
    and every stop in 0..then.stop { has_traded_at(then, stop) == has_traded_at(walk, stop) }
}

// Whether this is just the market that the player came to at its stop, on the way through `walk`.
pub spec fn is_where_they_stood(market: Market, walk: Market) -> Bool {
  is_reachable(market)
    and market.news == walk.news
    and not market.has_traded_here()
    and every then: Market {
      if is_on_the_way(then, walk) and then.stop == market.stop { then == market }
    }
}

// Making the player's choice again leads to where they stood next.
pub proof fn same_choice_same_market(market: Market, next: Market, walk: Market) {
  require is_where_they_stood(market, walk) and not market.is_closed()
  require is_moved_on(next, market, has_traded_at(walk, market.stop))
  claim is_where_they_stood(next, walk) and next.stop == market.stop + 1

  prove is_reachable(next)
  prove every then: Market {
    if is_on_the_way(then, walk) and then.stop == next.stop { then == next }
  } by {
    if is_on_the_way(then, walk) and then.stop == next.stop {
      prove any left: Market { is_reachable(left) and then.is_one_stop_after(left) }
      prove every left: Market {
        if is_reachable(left) and then.is_one_stop_after(left) { then == next }
      } by {
        if is_reachable(left) and then.is_one_stop_after(left) {
          prove every stop in 0..=left.stop {
            has_traded_at(left, stop) == has_traded_at(walk, stop)
          }

          same_choice_at_the_stall(market, left, walk)
          prove next.is_one_stop_after(left)
          one_way_on(left, then, next)
        }
      }
    }
  }
}

// The player left the stall with the market that they came to, or the one that its trade makes.
proof fn same_choice_at_the_stall(market: Market, left: Market, walk: Market) {
  require is_where_they_stood(market, walk)
  require is_reachable(left) and left.news == walk.news and left.stop == market.stop
  require every stop in 0..=left.stop { has_traded_at(left, stop) == has_traded_at(walk, stop) }
  claim if has_traded_at(walk, market.stop) {
    left.is_one_trade_after(market)
  } else {
    left == market
  }

  claim every traded: Market {
    if has_traded_at(walk, market.stop) and traded.is_one_trade_after(market) { traded == left }
  }

  prove has_traded_at(left, left.stop) == left.has_traded_here()

  if left.has_traded_here() {
    prove any before: Market { left.is_one_trade_after(before) and is_reachable(before) }
    prove every before: Market {
      if left.is_one_trade_after(before) and is_reachable(before) { is_on_the_way(before, walk) }
    } by {
      if left.is_one_trade_after(before) { one_trade_more(before, left) }
    }

    prove left.is_one_trade_after(market)
  } else {
    prove is_on_the_way(left, walk)
  }
}

proof fn one_trade_more(before: Market, after: Market) {
  claim if after.is_one_trade_after(before) {
    not before.has_traded_here()
      and every stop in 0..before.stop { has_traded_at(before, stop) == has_traded_at(after, stop) }
  }
}

// The market as this walk found it at `stop`, before any deal there.
pub fn rewind(walk: Market, stop: Stop) -> Market {
  claim result.stop == stop and is_where_they_stood(result, walk)

  var market = Market(walk.news)
  for earlier in 0..stop {
    invariant market.stop == earlier and is_where_they_stood(market, walk)

    spec before = market
    market = moved_on(market, has_traded_at(walk, earlier))
    proof same_choice_same_market(before, market, walk)
  }

  market
}
