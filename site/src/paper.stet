// What the receipt and the turning points share. They're the two sides of one paper.
import ./coin_art { CoinIcon }
import ./coins { Purse }
import ./game
import ./market { Trade, visit_text }

pub view Paper(title: Str, children: view(), ...article) {
  <article class="paper light" ...>
    <h2 id="paper-title" tabindex="-1">{title}</h2>
    children()
  </article>
}

// Shows the turning points in the receipt's place, or the receipt in theirs. On a phone the paper
// is below the choices, so it has to be brought into view.
pub fn turn_over() {
  game.turn_receipt_over()
  Window.focus("paper-title")
  Window.scroll_to("paper-title")
}

pub view Balance(label: Str, purse: Purse) {
  <p class="balance">
    <span>{label}</span>
    <strong><CoinIcon currency={purse.currency}/>" {purse.text()}"</strong>
  </p>
}

pub view TradeLine(trade: Trade, ...div) {
  <div class="trade-line" ...>
    <span class="changer">{visit_text(trade.stop)}</span>
    <span class="sum">{trade.exchange.sum_text()}</span>
    <span class="got">
      <CoinIcon currency={trade.exchange.received.currency}/>
      {trade.exchange.received.text()}
    </span>
  </div>
}

// This takes the place of a list that's empty.
pub view Nothing(words: Str) {
  <p class="nothing">{words}</p>
}
