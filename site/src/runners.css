.mast { stroke: #4d311a; stroke-width: 3 }
.sail { fill: #fbf4e2 }
.hull { fill: #5d3820; stroke: #3d2412; stroke-width: 2; stroke-linejoin: round }

.shadow { fill: #5a3a1c; opacity: .2 }
.legs { stroke: #4d3a2a; stroke-width: 3.5; stroke-linecap: round }
.tunic { fill: color-mix(in srgb, var(--coin) 70%, #201510) }
.head { fill: #c68e63 }
.bubble { fill: #fffdf5; stroke: #6b4426; stroke-width: 1.5 }
.rise { fill: #1d7a3c }
.fall { fill: #c23b2c }
