.stars { display: inline-flex; justify-content: center; gap: .1em; color: #5a6c6e }
.stars :global(svg) { width: 1em; height: 1em }
.earned { color: #f7c540 }
.earned :global(svg) { fill: currentColor }
