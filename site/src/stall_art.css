.shadow { fill: #5a3a1c; opacity: .2 }
.posts { stroke: #6b4426; stroke-width: 6; stroke-linecap: round }
.slate { fill: var(--slate); stroke: #8a5a33; stroke-width: 4; transition: stroke .2s }
.current .slate { stroke: #fff3c4; stroke-width: 6 }
.stripe { fill: color-mix(in srgb, var(--coin) 88%, #7a4a2a) }
.awning-shade { stroke: #3a2412; stroke-width: 2; opacity: .25 }
.counter { fill: #8a5a33; stroke: #6b4426; stroke-width: 2 }
.name { fill: #fff3da; font: italic 600 19px var(--font-heading) }
.face { fill: none; stroke: #2b1a14; stroke-width: 1.6; stroke-linecap: round }

.tag { fill: #fff3da }
.hourglass { fill: #6b4426; stroke: #6b4426; stroke-linejoin: round }
.countdown { fill: #3a2412; font: 700 17px var(--font-sans); text-anchor: middle }

.line { opacity: .78; transition: opacity .3s }
.line.held { opacity: 1 }
.arrow { fill: none; stroke: var(--chalk); stroke-width: 1.6; stroke-linecap: round; stroke-linejoin: round }

/* A bargain is solid if the walker will get there in time, and only an outline if not. */
.bargain { fill: none; stroke: var(--gain); stroke-dasharray: 3 3 }
.lasting .bargain { fill: var(--gain); stroke: none }
.edge { fill: #b4c4bd; font: 600 15px var(--font-sans); text-anchor: middle }
.edge.good { fill: var(--gain) }
.lasting .edge.good { fill: #0d2a18; font-weight: 700 }
.edge.bad { fill: var(--loss) }
