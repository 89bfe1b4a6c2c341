// The day's trades, sorted into loops. A loop ends in the currency that it began with.
import ./coins { Currency, Purse, opening_purse, signed }
import ./market { Market, Trade, is_unbroken, purse_before }

// The trades from position `first` to `last`, including both.
pub data Loop { key first: Size, last: Size, start: Purse, end: Purse }
  where first <= last and start.currency == end.currency

pub fn Loop.gain(self) -> Int {
  claim @start.coins + result == @end.coins

  @end.coins - @start.coins
}

pub fn Loop.gain_text(self) -> Text { "{signed(@gain())} {@end.currency.noun(@gain())}" }

pub type Receipt {
  pub readonly trades: List<Trade>,
  // Each trip out of Suns and back.
  pub readonly loops: List<Loop>,
  // The trades from this position on never got back to Suns.
  pub readonly open_from: Size,
  pub readonly total: Purse,
}
  // The loops and then the open stretch list every trade once, in order.
  claim @open_from <= @trades.size and every it in @loops { it.last < @trades.size }
  claim @loops.flat_map(it => @trades[it.first..it.last + 1]) + @trades[@open_from..] == @trades
  claim every i, it in @loops { it.first == covered_by(@loops[..i]) }
  claim @open_from == covered_by(@loops)
  // So each printed sum starts from the purse that the one above it left.
  claim is_unbroken(@trades) and @total == purse_before(@trades, @trades.size)

// How many trades these loops take up, if each begins where the one before it ended.
spec fn covered_by(loops: [Loop]) -> Int {
  if loops.last() is some(it) { it.last + 1 } else { 0 }
}

pub fn Receipt.new(market: Market) -> Receipt {
  claim result.trades == market.trades
  claim result.total == market.purse

  // The loops' gains and losses account for every Sun.
  claim if market.purse.is_home() {
    opening_purse.coins + result.loops.sum(it => it.gain()) == market.purse.coins
  }

  claim market.purse.is_home() == (result.open_from == market.trades.size)

  // No return to Suns is left off, and no loop's figures are made up.
  claim result.loops.map(it => it.end)
    == market.trades.map(trade => trade.exchange.received).filter(purse => purse.is_home())
  claim every it in result.loops { is_true_of(it, market.trades) }

  // A loop runs from Suns to the very next return to Suns, and the open stretch never returns.
  claim every it in result.loops {
    it.start.is_home() and stays_away(market.trades, it.first, it.last)
  }

  claim stays_away(market.trades, result.open_from, market.trades.size)

  (loops, open_from) = home_loops(market.trades)
  Receipt { trades: market.trades, loops, open_from, total: recompute_total(market.trades) }
}

spec fn is_true_of(found: Loop, trades: [Trade]) -> Bool {
  found.last < trades.size
    and found.start == trades[found.first].exchange.paid
    and found.end == trades[found.last].exchange.received
}

// Whether none of the trades from position `from` up to `to` gave Suns.
spec fn stays_away(trades: [Trade], from: Int, to: Int) -> Bool {
  every i, trade in trades {
    if from <= i < to { not trade.exchange.received.is_home() }
  }
}

// Works the purse out again from the opening one and the rates, as someone checking the receipt
// would. It doesn't look at how many coins any trade says that it gave.
fn recompute_total(trades: [Trade]) -> Purse {
  proved require is_unbroken(trades)
  claim result == purse_before(trades, trades.size)

  var purse = opening_purse
  for trade in trades {
    coins = purse.coins * trade.exchange.rate / 100
    purse = Purse { currency: trade.exchange.received.currency, coins }
  }

  purse
}

fn home_loops(trades: [Trade]) -> (List<Loop>, Size) {
  var loops = List<Loop>(), first: Size = 0, start = opening_purse
  for last, trade in trades {
    invariant start.coins == opening_purse.coins + loops.sum(it => it.gain())

    // The open stretch is empty exactly when the purse is in Suns.
    invariant first <= last and (first == last) == purse_before(trades, last).is_home()

    end = trade.exchange.received
    if end.is_home() {
      loops.push(Loop { first, last, start, end })
      (first, start) = (last + 1, end)
    }
  }

  (loops, first)
}

// The loops that close away from home, as when Gulls become Ferns and then Gulls again. Once one
// has closed, the currencies inside it are forgotten, so two loops may nest but never cross.
pub fn Receipt.side_loops(self) -> List<Loop> {
  claim every it in result { is_true_of(it, @trades) }

  // Each stays away from Suns, so it lies within one of the receipt's loops or its open stretch.
  claim every it in result { stays_away(@trades, it.first, it.last + 1) }

  // They're listed as they close, and a later one either follows an earlier one or surrounds it.
  claim every later in 0..result.size {
    every earlier in 0..later { follows_or_surrounds(result[later], result[earlier]) }
  }

  // None is missed. A stretch that comes back to its first currency is listed, unless it begins
  // inside a loop that has already closed.
  claim every last in 0..@trades.size {
    every first in 0..=last {
      if comes_back(@trades, first, last) { is_accounted_for(result, first, last) }
    }
  }

  var loops = List<Loop>(), trail = List<Size>()
  for last, trade in @trades {
    // The trail starts from Suns, and has each trade since then that isn't in a loop yet.
    invariant purse_before(@trades, trail.first() else last).is_home()

    invariant every step in trail { step < last and stays_away(@trades, step, last) }
    invariant every step in trail {
      every it in loops { step < it.first or it.last < step }
    }

    invariant every step in 0..last {
      if stays_away(@trades, step, last) {
        trail.has(step) or any it in loops { it.first <= step <= it.last }
      }
    }

    // It's in order, and never comes to the same currency twice.
    invariant every j in 0..trail.size {
      every i in 0..j {
        trail[i] < trail[j] and held(@trades, trail[i]) != held(@trades, trail[j])
      }
    }

    invariant every step in trail { held(@trades, step) != held(@trades, last) }

    // The claims hold of the trades so far.
    invariant every it in loops {
      it.last < last and stays_away(@trades, it.first, it.last + 1)
    }

    invariant every later in 0..loops.size {
      every earlier in 0..later { follows_or_surrounds(loops[later], loops[earlier]) }
    }

    invariant every to in 0..last {
      every from in 0..=to {
        if comes_back(@trades, from, to) { is_accounted_for(loops, from, to) }
      }
    }

    trail.push(last)
    end = trade.exchange.received
    depth =
      trail.find_where(step => @trades[step].exchange.paid.currency == end.currency) else continue
    first = trail[depth]
    if not end.is_home() {
      loops.push(Loop { first, last, start: @trades[first].exchange.paid, end })
    }

    trail.truncate(depth)
  }

  loops
}

spec fn held(trades: [Trade], count: Int) -> Currency { purse_before(trades, count).currency }

spec fn follows_or_surrounds(later: Loop, earlier: Loop) -> Bool {
  earlier.last < later.last and (earlier.last < later.first or later.first < earlier.first)
}

spec fn comes_back(trades: [Trade], first: Size, last: Size) -> Bool {
  first <= last < trades.size
    and trades[first].exchange.paid.currency == trades[last].exchange.received.currency
    and stays_away(trades, first, last + 1)
}

spec fn is_accounted_for(loops: [Loop], first: Size, last: Size) -> Bool {
  any it in loops {
    (it.first == first and it.last == last) or it.first <= first <= it.last < last
  }
}
