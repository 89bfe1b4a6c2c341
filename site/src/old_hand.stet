// A rival to measure the player against. The old hand plays by the same rules, and knows only the
// news that has landed.
import ./coins { Currency, Exchange, Purse }
import ./market { Market, closing_stop }
import ./news { News }
import ./replay { moved_on }
import ./stalls { Board }

// The offer alongside, if taking it leads to more Suns at the bell than walking past does.
pub fn choice(market: Market) -> Exchange? {
  offer = try market.offer()
  prospects = suns_per_coin(boards_ahead(market))
  taken = F64(offer.received.coins) * prospects[Int(offer.received.currency)]
  kept = F64(offer.paid.coins) * prospects[Int(offer.paid.currency)]
  if taken > kept { offer } else { none }
}

pub fn would_trade(market: Market) -> Bool {
  claim if result { market.offer() is not none }

  choice(market) is not none
}

// Each board that's still to come, as it will read when the walker gets there.
fn boards_ahead(market: Market) -> List<Board> {
  var future = market.as_known(), boards = List<Board>()
  loop {
    future.walk_on()
    if future.is_closed() { return boards }
    boards.push(future.board_at(future.stop))
  }
}

// The most Suns that one coin of each currency can become along these boards. It works back from
// the bell, when only Suns count.
fn suns_per_coin(boards: [Board]) -> List<F64> {
  var best = Currency.all.map(currency => if currency == :sun { 1.0 } else { 0.0 })
  for board in reverse boards {
    later = copy best
    for quote in board.quotes() {
      traded = F64(quote.rate) / 100.0 * later[Int(quote.gives)]
      best[Int(quote.takes)] = max(later[Int(quote.takes)], traded)
    }
  }

  best
}

pub fn play(news: [News]) -> Market {
  claim result.is_closed() and result.news == news
  claim result.purse == ending(Market(news))

  take_over(Market(news))
}

// The market at the bell, if the old hand walks the rest of the day. It meets later news as that
// lands.
pub fn take_over(start: Market) -> Market {
  claim result.is_closed() and result.news == start.news
  claim result.purse == ending(start)

  var market = start
  while not market.is_closed() {
    invariant market.news == start.news and ending(market) == ending(start)

    market = moved_on(market, would_trade(market))
  }

  market
}

// The purse that the old hand ends the day with, taking over here.
pub spec fn ending(market: Market) -> Purse { purse_after(market, closing_stop - market.stop) }

spec fn purse_after(market: Market, stops: Int) -> Purse {
  if stops <= 0 {
    market.purse
  } else {
    purse_after(moved_on(market, would_trade(market)), stops - 1)
  }
}
