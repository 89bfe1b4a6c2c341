// The slate in the middle of the square, where the player's latest loop is chalked as it's made.
import ./layout { center }
import ./loop_art { LoopArt }
import ./market { Market }
import ./receipt { Receipt }

pub view Mosaic(market: Market) {
  receipt = Receipt(market)
  closed = if market.purse.is_home() { receipt.loops.last() } else { none }
  first = closed?.first else receipt.open_from

  <g id="mosaic" transform="translate({center.text()})">
    <circle class="rim" r="104"/>
    <g
      class="drawing"
      class.gained={(closed?.gain() else 0) > 0}
      class.lost={(closed?.gain() else 0) < 0}
    >
      <LoopArt trades={receipt.trades[first..]} first={first}/>
      if closed is some(found) {
        <g class="outcome">
          <rect x="-62" y="-16" width="124" height="32" rx="16"/>
          <text y="7">{found.gain_text()}</text>
        </g>
      }
    </g>
  </g>
}
