.rim { fill: #34494a; stroke: #b3a184; stroke-width: 7 }
.drawing { color: var(--chalk) }
.gained { color: var(--gain) }
.lost { color: var(--loss) }
.coin-name { fill: var(--chalk); font: italic 17px var(--font-heading); text-anchor: middle }
.outcome { transform-box: fill-box; transform-origin: center; animation: stamp .45s ease-out }
.outcome rect { fill: currentColor; stroke: #34494a; stroke-width: 2 }
.outcome text { fill: #16262b; font: 700 19px var(--font-sans); text-anchor: middle }

@keyframes stamp { from { opacity: 0; scale: 2.5 } }
