// The receipt. It has every trade's sum, so that the final purse can be checked by hand.
import ./coins { opening_purse }
import ./game
import ./loop_art { LoopArt }
import ./market { Trade }
import ./paper { Balance, Nothing, Paper, TradeLine }
import ./practice_buttons { PracticeFrom }
import ./receipt { Loop, Receipt }

pub view ReceiptPaper(receipt: Receipt, title: Str) {
  asides = receipt.side_loops()

  <Paper title={title} class="receipt" aria-label="Receipt">
    <Balance label="Opening purse" purse={opening_purse}/>
    if receipt.trades.is_empty() {
      <Nothing words="No trades were made, so there are no loops to draw."/>
    }
    for i, trip in receipt.loops {
      <section class="loop" class.gained={trip.gain() > 0} class.lost={trip.gain() < 0}>
        <h3><span>"Loop {i + 1}"</span><strong>{trip.gain_text()}</strong></h3>
        <Stretch trades={receipt.trades} from={trip.first} to={trip.last + 1} asides={asides}/>
      </section>
    }
    if receipt.open_from < receipt.trades.size {
      <section class="loop unclosed">
        <h3><span>"Left open"</span><strong>"Never back in Suns"</strong></h3>
        <Stretch
          trades={receipt.trades}
          from={receipt.open_from}
          to={receipt.trades.size}
          asides={asides}
        />
      </section>
    }
    <Balance label="Final purse" purse={receipt.total}/>
  </Paper>
}

// The trades from position `from` up to `to`, with any side loops that closed among them.
view Stretch(trades: List<Trade>, from: Size, to: Size, asides: List<Loop>) {
  <Drawing trades={trades[from..to]} first={from}/>
  <div>
    <ol start={from + 1}>
      for trade in trades[from..to] {
        <li>
          <TradeLine id="visit-{trade.stop}" trade={trade}/>
          if game.mode is not :watching { <PracticeFrom stop={trade.stop} is_quiet={true}/> }
        </li>
      }
    </ol>
    for aside in asides if from <= aside.first < to { <SideLoop trades={trades} aside={aside}/> }
  </div>
}

view SideLoop(trades: List<Trade>, aside: Loop) {
  <div class="side-loop" class.gained={aside.gain() > 0} class.lost={aside.gain() < 0}>
    <Drawing trades={trades[aside.first..aside.last + 1]} first={aside.first} is_numbered={false}/>
    <p>
      "Side loop, trades {aside.first + 1} to {aside.last + 1}: "
      <strong>{aside.gain_text()}</strong>
    </p>
  </div>
}

view Drawing(trades: List<Trade>, first: Int, is_numbered: Bool = true) {
  <svg viewBox="-100 -100 200 190" role="img" aria-label={route_words(trades)}>
    <LoopArt trades={trades} first={first} is_numbered={is_numbered}/>
  </svg>
}

fn route_words(trades: [Trade]) -> Text {
  rest = trades.map(trade => trade.exchange.received.currency.plural)
  "{trades[0].exchange.paid.currency.plural} to {rest.join(" to ")}"
}
