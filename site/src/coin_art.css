.outline { fill: var(--coin); stroke: color-mix(in srgb, var(--coin) 55%, #201510); stroke-width: 1; stroke-linejoin: round }
.emblem { fill: none; stroke: #241c1c; stroke-width: 1.6; stroke-linecap: round; stroke-linejoin: round; opacity: .8 }
.coin-icon { display: inline-block; width: 1.25em; height: 1.25em; flex: none; vertical-align: -.25em }
