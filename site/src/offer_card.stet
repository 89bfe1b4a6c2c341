// The offer alongside, with its rounding, and the button that accepts it.
import ./coin_art { CoinIcon }
import ./coins { Exchange, Purse, decimal, signed }
import ./game
import ./market { Market, Stop, Trade, stall_at }
import ./old_hand
import ./opening
import ./outlook
import ./stroll { open_ground }

pub view OfferCard() {
  live market = game.market
  live changer = stall_at(@market.stop).changer
  live time_left = min(1.0, (1.0 - game.outing.walk.stride) / (1.0 - open_ground))

  // The old hand never waits, whatever pace is chosen.
  live has_clock = game.pace != :browse or game.mode is :watching

  <section class="offer" class.open={game.can_trade} aria-label="The offer">
    <div class="terms" aria-live={if game.pace == :browse { "polite" } else { "off" }}>
      if game.errand.ahead() is some(errand) {
        <OnTheWay market={@market} errand={errand}/>
      } else if @market.offer() is some(offer) {
        <div class="heading">
          <h2>
            if game.is_alongside { "{@changer} offers" } else { "Coming up: {@changer}" }
          </h2>
          if game.mode is :practice(_) and game.is_alongside { <Advice market={@market}/> }
        </div>
        <Swap exchange={offer}/>
        <Edge market={@market}/>
      } else if @market.has_traded_here() and @market.trades.last() is some(trade) {
        <h2>"Traded with {@changer}"</h2>
        <Swap exchange={trade.exchange}/>
        <Revision market={@market} exchange={trade.exchange}/>
      } else if @market.offer_ahead() is some(ahead) {
        <div class="heading">
          <h2>"Passing {@changer}"</h2>

          // This is well away from Trade, so that a late click for that can't land on it.
          if game.mode is not :watching { <GoButton key={@market.stop} ahead={ahead}/> }
        </div>
        <p class="swaps">{swaps_words(@market)}</p>
        <OfferAhead market={@market} ahead={ahead}/>
      } else {
        <h2>"Passing {@changer}"</h2>
        <NoOffer market={@market}/>
      }
    </div>
    <div
      class="time-left"
      class.no-clock={not @has_clock}
      style.width="{(100.0 * @time_left).round_to(1)}%"
    ></div>
    <div class="buttons">
      if game.mode is :watching {
        <button on.click={opening.reopen_day()}>"Stop watching"</button>
      } else {
        // Each stall has a button of its own, so a click that begins at one can't end at the next.
        <TradeButton key={@market.stop} offer={@market.offer()}/>
      }
      <button disabled={game.phase != :walking} on.click={game.hurry()}>
        "Walk on"
        <kbd aria-hidden="true">"→"</kbd>
      </button>
    </div>
    <div class="room-for-cautions">
      <div class="cautions" role="status">
        if game.errand is :missed(_) {
          <p class="caution">"No trade was made, since {@changer}'s rate changed on the way."</p>
        }
        if game.mode is not :watching and outlook.warning(@market) is some(warning) {
          <p class="caution">{warning.words}</p>
        }
      </div>
    </div>
  </section>
}

view TradeButton(offer: Exchange?) {
  <button
    class="primary trade"
    disabled={not game.can_trade}
    on.click={if offer is some(shown) { game.trade(shown) }}
  >
    "Trade"
    <kbd aria-hidden="true">"Space"</kbd>
  </button>
}

view GoButton(ahead: Trade) {
  <button class="go" disabled={not game.can_go} on.click={game.go_and_trade(ahead)}>
    "Go and trade"
    <kbd aria-hidden="true">"G"</kbd>
  </button>
}

view OnTheWay(market: Market, errand: Trade) {
  changer = stall_at(errand.stop).changer

  <div class="heading">
    <h2>"Going to {changer}"</h2>
    <GoButton ahead={errand}/>
  </div>
  if game.errand is :spent(_) {
    <p class="verdict">"{changer} has rechalked, so you'll get there without trading."</p>
  } else {
    <OfferAhead market={market} ahead={errand}/>
  }
}

view Advice(market: Market) {
  would_trade = old_hand.would_trade(market)

  <p class="advice" class.would-trade={would_trade}>
    "The old hand would "
    <strong>
      if would_trade { "trade" } else { "pass" }
    </strong>
  </p>
}

view Swap(exchange: Exchange) {
  <p class="swap">
    <Amount purse={exchange.paid}/>
    <span class="arrow">" → "</span>
    <Amount purse={exchange.received}/>
  </p>
  <p class="rounding">"{exchange.sum_text()}, {rounding_words(exchange)}"</p>
}

fn rounding_words(exchange: Exchange) -> Text {
  if exchange.shaved == 0 { return "with nothing to round" }
  "less {decimal(exchange.shaved)} for rounding"
}

view Amount(purse: Purse) {
  <span class="amount"><CoinIcon currency={purse.currency}/>{purse.text()}</span>
}

view Edge(market: Market) {
  edge = edge_at(market, market.stop)

  <p class="verdict" class.good={edge > 0} class.bad={edge < -7}>
    <strong>"{signed(edge)}%"</strong>
    " against the harbor price"
  </p>
}

fn edge_at(market: Market, stop: Stop) -> Int {
  quote =
    market.board_at(stop).quote(market.purse.currency) else panic("an offer comes from the board")
  market.edge(quote)
}

view OfferAhead(market: Market, ahead: Trade) {
  stall = stall_at(ahead.stop)
  edge = edge_at(market, ahead.stop)
  deed = if outlook.beats_the_news(market, stall) { "is offering" } else { "will rechalk first" }

  <p class="next">
    <span>"{stall.changer}, {distance_words(market, ahead.stop)}, {deed} "</span>
    <strong class="verdict" class.good={edge > 0} class.bad={edge < -7}>"{signed(edge)}%"</strong>
  </p>
  <Swap exchange={ahead.exchange}/>
}

view Revision(market: Market, exchange: Exchange) {
  quote = market.board_at(market.stop).quote(exchange.paid.currency)
    else panic("the trade was made at this board")

  <p class="verdict">"That rate is now down to {decimal(quote.rate)}."</p>
}

view NoOffer(market: Market) {
  if stall_at(market.stop).swaps(market.purse.currency) is some(other) {
    <p>"Your purse wouldn't fetch one whole {other.singular} here."</p>
  } else {
    <p>{swaps_words(market)}</p>
  }
  <p class="verdict">{next_taker_words(market)}</p>
}

fn swaps_words(market: Market) -> Text {
  stall = stall_at(market.stop)
  "This stall swaps only {stall.first.plural} and {stall.second.plural}."
}

fn next_taker_words(market: Market) -> Text {
  held = market.purse.currency
  stop = market.next_taker() else return "Nobody else takes {held.plural} before the bell."
  stall = stall_at(stop)
  other = stall.swaps(held) else panic("that stall takes the purse")
  "{stall.changer} gives {other.plural} for {held.plural}, {distance_words(market, stop)}."
}

fn distance_words(market: Market, stop: Stop) -> Text {
  if stop == market.stop { return "just ahead" }
  "{(stop - market.stop).with_noun("stall", "stalls")} on"
}
