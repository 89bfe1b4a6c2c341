.outcome { display: grid; gap: .4rem; padding: 1.5rem 0 .5rem; outline: none; text-align: center }
.outcome h2 { font: italic 700 1.7rem/1.2 var(--font-heading) }
.outcome :global(.stars) { font-size: 2.6rem }

.results { display: grid; grid-template-columns: 1fr 1fr; gap: .5rem; margin: .4rem 0 }
.results div { padding: .6rem; border-radius: 10px; background: var(--slate) }
.results dt { color: var(--faint-chalk); font-size: .85rem }
.results dd { margin: 0; color: var(--chalk); font: 700 1.4rem var(--font-heading) }
