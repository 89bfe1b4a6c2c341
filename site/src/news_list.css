ol { display: grid; gap: .6rem; padding: 0; list-style: none }
li { display: flex; gap: .6rem; margin: 0; line-height: 1.3; animation: arrive .5s ease-out }
.headline { font: italic 600 1.05rem/1.25 var(--font-heading) }
.move { color: var(--loss); font-size: .875rem }
.move.rise { color: var(--gain) }
.detail { color: var(--faint-chalk); font-size: .8rem }

@keyframes arrive { from { opacity: 0; translate: 1.5rem 0 } }
