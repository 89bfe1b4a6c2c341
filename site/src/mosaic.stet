// The slate in the middle of the square, where the player's latest loop is chalked as it's made.
import ./coins { Currency }
import ./layout { center }
import ./loop_art { LoopArt, corner }
import ./market { Market }
import ./receipt { Receipt }

pub view Mosaic(market: Market) {
  receipt = Receipt(market)
  closed = if market.purse.is_home() { receipt.loops.last() } else { none }
  first = closed?.first else receipt.open_from

  <g id="mosaic" transform="translate({center.text()})">
    <circle class="rim" r="104"/>
    <g
      class="drawing"
      class.gained={(closed?.gain() else 0) > 0}
      class.lost={(closed?.gain() else 0) < 0}
    >
      <LoopArt trades={receipt.trades[first..]} first={first}/>
      if receipt.trades.is_empty() { <CoinNames/> }
      if closed is some(found) {
        <g class="outcome">
          <rect x="114" y="-17" width="124" height="34" rx="17"/>
          <text x="176" y="7">{found.gain_text()}</text>
        </g>
      }
    </g>
  </g>
}

// Until there's a loop to draw, the slate says what each coin is called.
view CoinNames() {
  for currency in Currency.all {
    spot = corner(currency)
    <text
      class="coin-name"
      x={spot.x * 0.88}
      y={spot.y + (if spot.y > 0.0 { -20.0 } else { 31.0 })}
    >
      {currency.plural}
    </text>
  }
}
