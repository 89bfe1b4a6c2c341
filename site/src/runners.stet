// The ships that bring the news, and the runners who spread it.
import ./coin_art { Coin }
import ./layout { Point, center }
import ./news { News, stops_per_stall }
import ./stalls { stall_count }

const pier_end = Point { x: center.x, y: 84.0 }

// A ship takes this many stops to sail in, and as many to sail away.
const crossing = 2.2

// `age` is the number of stops since the news landed.
pub view Ship(item: News, age: F64) {
  if age.abs() > crossing { return }

  // It slows as it nears the pier, and shows its flag only once it's there.
  share = age / crossing
  spot = Point { x: center.x + 390.0 * share * share.abs(), y: 58.0 }

  <g
    class="ship"
    transform="translate({spot.text()})"
    opacity={min(1.0, 5.0 * (1.0 - share.abs()))}
  >
    <path class="mast" d="M-2-8V-54"/>
    <path
      class="sail"
      d="M-20-50H16Q24-32 16-14H-20Q-13-32-20-50ZM22-44Q42-30 46-14H24Q28-28 22-44Z"
    />
    <path class="hull" d="M-44-16H-26V-10H48Q40 8 26 8H-30Q-42 2-44-16Z"/>
    if age >= 0.0 { <Coin currency={item.currency} y={-32.0} size={1.2}/> }
  </g>
}

// Where the clockwise or the counterclockwise runner is. A runner is level with a stall at the
// very moment that `News.reaches` gives for it.
pub fn runner_spot(age: F64, is_clockwise: Bool) -> Point? {
  covered = age / F64(stops_per_stall) - 0.5
  if age < 0.0 or covered > F64(stall_count) / 2.0 - 0.4 { return none }
  if covered < 0.0 {
    return pier_end.toward(layout.on_inside_lane(-0.5), 1.0 + 2.0 * covered)
  }

  layout.on_inside_lane(-0.5 + (if is_clockwise { covered } else { -covered }))
}

pub view Runner(item: News, age: F64, is_clockwise: Bool) {
  spot = runner_spot(age, is_clockwise) else return
  swing = (5.0 * (age * 22.0).sin()).round_to(1)

  <g class="runner {item.currency.name}" transform="translate({spot.text()})">
    <ellipse class="shadow" cy="9" rx="11" ry="4"/>
    <path class="legs" d="M-2-2L{swing - 2.0} 8M2-2L{2.0 - swing} 8"/>
    <path class="tunic" d="M-8 0Q-7-16 0-16T8 0Z"/>
    <circle class="head" cy="-20" r="6"/>
    <path class="bubble" d="M-14-56H14A12 12 0 0 1 14-32H5L0-26-5-32H-14A12 12 0 0 1-14-56Z"/>
    <Coin currency={item.currency} x={-11.0} y={-44.0} size={0.9}/>
    if item.is_rise() {
      <path class="rise" d="M11-52 19-38H3Z"/>
    } else {
      <path class="fall" d="M11-36 19-50H3Z"/>
    }
  </g>
}
