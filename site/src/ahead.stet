// The next few boards in larger writing, for a screen on which the square is too small to read.
import ./coin_art { CoinIcon }
import ./coins { signed }
import ./market { Market, Stop, closing_stop }
import ./outlook

const shown_count = 4

pub view Ahead(market: Market) {
  <ol class="ahead" aria-label="The stalls ahead">
    for stop in market.stop + 1..min(market.stop + 1 + shown_count, closing_stop) {
      <Glance market={market} stop={stop}/>
    }
  </ol>
}

view Glance(market: Market, stop: Stop) {
  board = market.board_at(stop)

  <li class.lasting={outlook.beats_the_news(market, board.stall)}>
    <p class="name">{board.stall.changer}</p>
    for i, quote in board.quotes() key i {
      edge = market.edge(quote)
      <p class="quote" class.held={quote.takes == market.purse.currency}>
        <span role="img" aria-label="{quote.takes.plural} to {quote.gives.plural}">
          <CoinIcon currency={quote.takes}/>
          "›"
          <CoinIcon currency={quote.gives}/>
        </span>
        <span class="percent" class.good={edge > 0}>"{signed(edge)}%"</span>
      </p>
    }
  </li>
}
