// The top of the offer card, which says one of five things.
import ./coin_art { CoinIcon }
import ./coins { Exchange, Purse, decimal, signed }
import ./game
import ./market { Market, Stop, Trade, is_poor, stall_at }
import ./old_hand
import ./outlook
import ./walk_buttons { GoButton }

pub view Terms(market: Market) {
  <div class="terms" aria-live={if game.pace == :browse { "polite" } else { "off" }}>
    if game.errand.ahead() is some(planned) {
      <OnTheWay market={market} planned={planned}/>
    } else if market.offer() is some(offer) {
      <OfferHere market={market} offer={offer}/>
    } else if market.has_traded_here() and market.trades.last() is some(trade) {
      <Traded market={market} made={trade.exchange}/>
    } else if market.offer_ahead() is some(ahead) {
      <Passing market={market} ahead={ahead}/>
    } else {
      <NoOffer market={market}/>
    }
  </div>
}

view OnTheWay(market: Market, planned: Trade) {
  changer = stall_at(planned.stop).changer

  <div class="heading">
    <h2>"Going to {changer}"</h2>
    <GoButton ahead={planned}/>
  </div>
  if game.errand is :spent(_) {
    <p class="verdict">"{changer} has rechalked, so you'll get there without trading."</p>
  } else {
    <OfferAhead market={market} ahead={planned}/>
  }
}

view OfferHere(market: Market, offer: Exchange) {
  changer = stall_at(market.stop).changer
  edge = edge_at(market, market.stop)

  <div class="heading">
    <h2>
      if game.is_alongside { "{changer} offers" } else { "Coming up: {changer}" }
    </h2>
    if game.mode is :practice(_) and game.is_alongside { <Advice market={market}/> }
  </div>
  <Swap exchange={offer}/>
  <p class="verdict" class.good={edge > 0} class.bad={is_poor(edge)}>
    <strong>"{signed(edge)}%"</strong>
    " against the harbor price"
  </p>
}

view Traded(market: Market, made: Exchange) {
  quote = market.board_at(market.stop).quote(made.paid.currency)
    else panic("the trade was made at this board")

  <h2>"Traded with {stall_at(market.stop).changer}"</h2>
  <Swap exchange={made}/>
  <p class="verdict">"That rate is now down to {decimal(quote.rate)}."</p>
}

view Passing(market: Market, ahead: Trade) {
  <div class="heading">
    <h2>"Passing {stall_at(market.stop).changer}"</h2>
    if game.mode is not :watching { <GoButton key={market.stop} ahead={ahead}/> }
  </div>
  <p class="swaps">{swaps_words(market)}</p>
  <OfferAhead market={market} ahead={ahead}/>
}

// On a numbered day this shows only when no stall takes the purse before the bell. Its other words
// are for a purse that wouldn't fetch one coin, here or at the next stall that takes it. No day's
// news can leave a purse so small, as test/every_day.stet checks, but the rules allow it, so the
// card stays right for any news.
view NoOffer(market: Market) {
  stall = stall_at(market.stop)

  <h2>"Passing {stall.changer}"</h2>
  if stall.swaps(market.purse.currency) is some(other) {
    <p>"Your purse wouldn't fetch one whole {other.singular} here."</p>
  } else {
    <p>{swaps_words(market)}</p>
  }
  <p class="verdict">{next_taker_words(market)}</p>
}

// This names a stall only if the purse is too small to trade, as above.
fn next_taker_words(market: Market) -> Text {
  held = market.purse.currency
  stop = market.next_taker() else return "Nobody else takes {held.plural} before the bell."
  stall = stall_at(stop)
  other = stall.swaps(held) else panic("that stall takes the purse")
  "{stall.changer} gives {other.plural} for {held.plural}, {distance_words(market, stop)}."
}

view Advice(market: Market) {
  would_trade = old_hand.would_trade(market)

  <p class="advice" class.would-trade={would_trade}>
    "The old hand would "
    <strong>
      if would_trade { "trade" } else { "pass" }
    </strong>
  </p>
}

view Swap(exchange: Exchange) {
  <p class="swap">
    <Amount purse={exchange.paid}/>
    <span class="arrow">" → "</span>
    <Amount purse={exchange.received}/>
  </p>
  <p class="rounding">"{exchange.sum_text()}, {rounding_words(exchange)}"</p>
}

fn rounding_words(exchange: Exchange) -> Text {
  if exchange.shaved == 0 { return "with nothing to round" }
  "less {decimal(exchange.shaved)} for rounding"
}

view Amount(purse: Purse) {
  <span class="amount"><CoinIcon currency={purse.currency}/>{purse.text()}</span>
}

fn edge_at(market: Market, stop: Stop) -> Int {
  quote =
    market.board_at(stop).quote(market.purse.currency) else panic("an offer comes from the board")
  market.edge(quote)
}

view OfferAhead(market: Market, ahead: Trade) {
  stall = stall_at(ahead.stop)
  edge = edge_at(market, ahead.stop)
  deed = if outlook.beats_the_news(market, stall) { "is offering" } else { "will rechalk first" }

  <p class="next">
    <span>"{stall.changer}, {distance_words(market, ahead.stop)}, {deed} "</span>
    <strong class="verdict" class.good={edge > 0} class.bad={is_poor(edge)}>
      "{signed(edge)}%"
    </strong>
  </p>
  <Swap exchange={ahead.exchange}/>
}

fn swaps_words(market: Market) -> Text {
  stall = stall_at(market.stop)
  "This stall swaps only {stall.first.plural} and {stall.second.plural}."
}

fn distance_words(market: Market, stop: Stop) -> Text {
  if stop == market.stop { return "just ahead" }
  "{(stop - market.stop).with_noun("stall", "stalls")} on"
}
