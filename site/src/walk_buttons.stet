// The offer card's buttons.
import ./coins { Exchange }
import ./game
import ./market { Trade }
import ./opening

pub view WalkButtons() {
  <div class="buttons">
    if game.mode is :watching {
      <button on.click={opening.reopen_day()}>"Stop watching"</button>
    } else {
      // Each stall has a button of its own, so a click that begins at one can't end at the next.
      <TradeButton key={game.market.stop} offer={game.market.offer()}/>
    }
    <button disabled={game.phase != :walking} on.click={game.hurry()}>
      "Walk on"
      <kbd aria-hidden="true">"→"</kbd>
    </button>
  </div>
}

view TradeButton(offer: Exchange?) {
  <button
    class="primary trade"
    disabled={not game.can_trade}
    on.click={if offer is some(shown) { game.trade(shown) }}
  >
    "Trade"
    <kbd aria-hidden="true">"Space"</kbd>
  </button>
}

// This goes in the card's heading, well away from Trade, so that a late click can't land on it.
pub view GoButton(ahead: Trade) {
  <button class="go" disabled={not game.can_go} on.click={game.go_and_trade(ahead)}>
    "Go and trade"
    <kbd aria-hidden="true">"G"</kbd>
  </button>
}
