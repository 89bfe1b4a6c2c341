.trade-arrow { fill: none; stroke: currentColor; stroke-width: 3; stroke-linecap: round; stroke-linejoin: round }
.shaft { stroke-dasharray: 1 2; animation: draw .5s ease-out }
.unvisited { opacity: .3 }
.step circle { fill: currentColor }
.step text { fill: #fff; font: 700 11px var(--font-sans); text-anchor: middle }

@keyframes draw { from { stroke-dashoffset: 1 } }
