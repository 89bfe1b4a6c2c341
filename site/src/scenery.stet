// The parts of the picture that the game doesn't touch.
import ./layout { center, height, width }

// The ground and the sea run on past the picture's edges, to fill a window of any shape.
const overrun = 1500

pub view Scenery() {
  <defs>
    <pattern id="cobbles" width="56" height="36" patternUnits="userSpaceOnUse">
      <rect width="56" height="36" fill="#d9bd8f"/>
      <path
        class="cobble"
        d="M5 5h18v8H5zM33 5h18v8H33zM19 23h18v8H19zM-9 23H9v8H-9zM47 23h18v8H47z"
      />
    </pattern>
    <pattern id="waves" width="120" height="44" patternUnits="userSpaceOnUse">
      <path class="wave" d="M8 12q8-7 16 0t16 0M68 34q8-7 16 0t16 0"/>
    </pattern>
  </defs>
  <rect
    x={-overrun}
    y="100"
    width={width + 2 * overrun}
    height={height + overrun}
    fill="url(#cobbles)"
  />
  <Harbor/>
  <path class="street" d="M{center.x} 118V340"/>
  <ellipse class="curb" cx={center.x} cy={center.y} rx="292" ry="160"/>
  <ellipse class="promenade" cx={center.x} cy={center.y} rx="292" ry="160"/>
  <ellipse class="route" cx={center.x} cy={center.y} rx="308" ry="172"/>
  for (x, y) in [(48, 178), (1054, 186), (52, 826), (1046, 820)] key x { <OrangeTree x={x} y={y}/> }
  <Barrels x={150} y={150}/>
  <Barrels x={930} y={152}/>
}

view Harbor() {
  <rect class="sea" x={-overrun} y={-overrun} width={width + 2 * overrun} height={overrun + 104}/>
  <rect
    x={-overrun}
    y={-overrun}
    width={width + 2 * overrun}
    height={overrun + 100}
    fill="url(#waves)"
  />
  <path class="quay" d="M{-overrun} 106H{width + overrun}"/>
  <path class="quay-joints" d="M{-overrun} 106H{width + overrun}"/>
  <path class="pier" d="M{center.x} 68V120"/>
  <path class="planks" d="M{center.x} 72V120"/>
  <g transform="translate(1010 96)">
    <path d="M-34 4Q-26-14 0-12T36 4Z" fill="#7d7a70"/>
    <path d="M-14-8-9-62H9L14-8Z" fill="#f6efdf"/>
    <path
      d="M-12.7-22-11.5-35H11.5L12.7-22ZM-10.3-48-9-62H9L10.3-48ZM-11-74 0-85 11-74Z"
      fill="#c8503c"
    />
    <rect x="-7" y="-74" width="14" height="12" fill="#ffe066"/>
  </g>
}

view OrangeTree(x: Int, y: Int) {
  <g transform="translate({x} {y})">
    <ellipse cx="5" cy="38" rx="30" ry="9" fill="#5a3a1c" opacity=".2"/>
    <path d="M-14 18H14L10 40H-10Z" fill="#b9603c"/>
    <path d="M0 18V0" stroke="#6b4426" stroke-width="6"/>
    <circle cy="-20" r="31" fill="#4f7f47"/>
    <circle cx="-7" cy="-27" r="19" fill="#65975a"/>
    <path class="oranges" d="M-14-14h0M10-32h0M15-10h0M-10-36h0M0-2h0"/>
  </g>
}

view Barrels(x: Int, y: Int) {
  <g class="barrels" transform="translate({x} {y})">
    <rect x="-14" y="-22" width="28" height="36" rx="9"/>
    <rect x="16" y="-12" width="30" height="28" rx="2"/>
    <path d="M-14-12H14M-14 4H14M16-12 46 16M46-12 16 16"/>
  </g>
}
