// Trades drawn as arrows among the five coins, which stand at the corners of a pentagon.
import math { tau }
import ./coin_art { Coin }
import ./coins { Currency }
import ./layout { Point }
import ./market { Trade }

const radius = 76.0

// An arrow stops this far from the middle of a coin.
const clearance = 19.0

// The numbers on two arrows are kept this far apart, where they can be.
const label_room = 17.0

pub fn corner(currency: Currency) -> Point {
  angle = F64(Int(currency)) / F64(Currency.all.size) * tau
  Point { x: radius * angle.sin(), y: -radius * angle.cos() }
}

// `number` is the trade's place in the day, counted from 1, and it's written at `label`.
data Arrow {
  key number: Int,
  from: Currency,
  to: Currency,
  start: Point,
  bend: Point,
  end: Point,
  label: Point,
}

// Arrows bow to their left, so a trade and its reverse don't overlap, and a repeat bows further.
fn arrows(trades: [Trade], first: Int) -> List<Arrow> {
  var drawn = List<Arrow>()
  for i, trade in trades {
    (from, to) = (trade.exchange.paid.currency, trade.exchange.received.currency)
    (a, b) = (corner(from), corner(to))
    repeats = drawn.count(arrow => arrow.from == from and arrow.to == to)
    bow = (17.0 + 28.0 * F64(repeats)) / a.distance(b)
    middle = a.toward(b, 0.5)
    bend = Point { x: middle.x + bow * (b.y - a.y), y: middle.y - bow * (b.x - a.x) }
    start = a.toward(bend, clearance / a.distance(bend))
    end = b.toward(bend, clearance / b.distance(bend))
    label = label_spot(start, bend, end, drawn)
    drawn.push(Arrow { number: first + i + 1, from, to, start, bend, end, label })
  }

  drawn
}

// A number goes halfway along its arrow, or slides along it to keep clear of those before it.
fn label_spot(start: Point, bend: Point, end: Point, earlier: [Arrow]) -> Point {
  var best = start, most_room = -1.0
  for share in [0.5, 0.4, 0.6, 0.3, 0.7, 0.2, 0.8, 0.1] {
    spot = start.toward(bend, share).toward(bend.toward(end, share), share)
    room = earlier.map(arrow => arrow.label.distance(spot)).min() else label_room
    if room >= label_room { return spot }
    if room > most_room { (best, most_room) = (spot, room) }
  }

  best
}

// `first` is the position of the first of these trades among the day's.
pub view LoopArt(trades: List<Trade>, first: Int, is_numbered: Bool = false) {
  drawn = arrows(trades, first)

  for arrow in drawn { <ArrowArt arrow={arrow}/> }
  for currency in Currency.all {
    spot = corner(currency)
    is_visited =
      drawn.is_empty() or drawn.any(arrow => arrow.from == currency or arrow.to == currency)
    <g class.unvisited={not is_visited}>
      <Coin currency={currency} x={spot.x} y={spot.y} size={1.4}/>
    </g>
  }
  if is_numbered {
    for arrow in drawn {
      <g class="step" transform="translate({arrow.label.text()})">
        <circle r="9"/>
        <text y="4">{arrow.number}</text>
      </g>
    }
  }
}

view ArrowArt(arrow: Arrow) {
  heading = (arrow.end.y - arrow.bend.y).atan2(arrow.end.x - arrow.bend.x) * 360.0 / tau

  <g class="trade-arrow" data-trade="{arrow.from.name}-{arrow.to.name}">
    <path
      class="shaft"
      pathLength="1"
      d="M{arrow.start.text()}Q{arrow.bend.text()} {arrow.end.text()}"
    />
    <path
      d="M-7-5 0 0-7 5"
      transform="translate({arrow.end.text()}) rotate({heading.to_fixed(1)})"
    />
  </g>
}
