// The player, on the way around the square.
import ./coin_art { Coin }
import ./layout
import ./stroll { Stroll, counter }

pub view Walker(walk: Stroll, is_old_hand: Bool) {
  place = walk.time() - counter
  spot = layout.on_promenade(place)
  facing = if layout.on_promenade(place + 0.01).x >= spot.x { 1 } else { -1 }
  swing = 6.0 * (place * 16.0).sin()
  purse = walk.market.purse

  <g id="walker" class.old-hand={is_old_hand} transform="translate({spot.text()})">
    <ellipse class="ring" class.alongside={walk.is_alongside()} cy="12" rx="25" ry="9"/>
    <g transform="scale({facing} 1)">
      <path
        class="legs"
        d="M-3-4L{(swing - 3.0).to_fixed(1)} 11M3-4L{(3.0 - swing).to_fixed(1)} 11"
      />
      <path class="coat" d="M-13 0Q-12-28 0-28T13 0Z"/>
      <circle class="head" cy="-35" r="10"/>
      <circle cx="5" cy="-35" r="1.3"/>
      if is_old_hand { <path class="beard" d="M-5-32H10Q10-18 4-16-4-22-5-32Z"/> }
      <path class="hat" d="M-17-39Q0-45 17-39L9-44Q0-57-9-44Z"/>
      <path class="feather" d="M-5-47Q-14-58-21-52"/>
    </g>
    <g class="in-hand" key={walk.market.trades.size}>
      <Coin currency={purse.currency} x={F64(15 * facing)} y={-13.0} size={1.15}/>
    </g>
  </g>
}
