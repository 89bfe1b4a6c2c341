.choices { display: grid; gap: .5rem; margin: 0; padding: 0; border: 0 }
.choices .primary { min-height: 3rem; font-size: 1.1rem; font-weight: 700 }

.outcome { display: grid; gap: .4rem; padding: 1.5rem 0 .5rem; outline: none; text-align: center }
.outcome h2 { font: italic 700 1.7rem/1.2 var(--font-heading) }
.outcome .stars { font-size: 2.6rem }

.results { display: grid; grid-template-columns: 1fr 1fr; gap: .5rem; margin: .4rem 0 }
.results div { padding: .6rem; border-radius: 10px; background: var(--slate) }
.results dt { color: var(--faint-chalk); font-size: .85rem }
.results dd { margin: 0; color: var(--chalk); font: 700 1.4rem var(--font-heading) }

.stars { display: inline-flex; justify-content: center; gap: .1em; color: #5a6c6e }
.stars :global(svg) { width: 1em; height: 1em }
.earned { color: #f7c540 }
.earned :global(svg) { fill: currentColor }

.goals { padding: .6rem; border-radius: 10px; background: var(--slate); text-align: center }
.goals ol { display: flex; justify-content: space-around; padding: 0; list-style: none }
.goals li { display: grid; margin: 0; font-weight: 600 }
.goals p { margin-top: .3rem; color: var(--faint-chalk); font-size: .85rem }

/* On a small screen, Start comes before the rules, so that it needs no scrolling. */
@media (max-width: 600px), (max-height: 640px) { .opening { order: -1 } }
