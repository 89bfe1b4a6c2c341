/* The compact style is in site/page_layout.css. */
.offer { padding: .9rem 1rem 1rem; border: 4px solid #7a4f2b; border-radius: 10px; background: var(--slate); color: var(--chalk); transition: border-color .15s }
.offer.open { border-color: #f7d774 }

/* The height is fixed, so that the buttons never move under a finger. */
.terms { display: flex; flex-direction: column; gap: .2rem; height: 6.9rem }
.terms:has(.go, .next) { gap: 0; line-height: 1.2 }
h2 { font-size: 1.1rem; font-style: italic; color: var(--faint-chalk) }
.open h2 { color: #f7d774 }
.heading { display: flex; align-items: center; justify-content: space-between; white-space: nowrap }
.advice { padding: 0 .4rem; border-radius: 1rem; background: #ffffff22; font-size: .85rem }
.would-trade { background: var(--gain); color: #0d2a18 }
.swap { display: flex; align-items: center; justify-content: space-between; font-size: 1.1rem; font-weight: 700; white-space: nowrap }
.amount { display: inline-flex; align-items: center; gap: .3em }
.arrow { color: var(--faint-chalk) }
.rounding { font-size: .85rem; color: var(--faint-chalk); font-variant-numeric: tabular-nums }
.verdict { margin-top: auto; color: var(--faint-chalk) }
.verdict strong { font-size: 1.15rem }
.verdict.good { color: var(--gain) }
.verdict.bad { color: var(--loss) }
.go { min-height: 2.1rem; margin-top: -.45rem; padding: 0 .6rem; border: 1px solid #f7d774; background: none; color: #f7d774; font-weight: 700; touch-action: manipulation }
.go:enabled:hover { background: #ffffff22 }
.swaps { font-size: .85rem; color: var(--faint-chalk) }
.next { display: flex; align-items: baseline; justify-content: space-between; margin-top: auto; white-space: nowrap }
.next .verdict { margin: 0; font-size: 1.15em }

.time-left { height: 4px; margin: .6rem 0; border-radius: 2px; background: #ffffff22 }
.open .time-left { background: #f7d774 }
.no-clock { visibility: hidden }
.buttons { display: grid; grid-template-columns: 3fr 2fr; gap: .5rem }
.buttons button { min-height: 3rem; touch-action: manipulation }
.trade { font-size: 1.15rem; font-weight: 700 }
.caution { margin-top: .6rem; padding: .4rem .6rem; border-radius: 6px; background: #ffd9a0; color: #4a2500; font-size: .9rem; font-weight: 600 }
kbd { padding: 0 .35em; border: 1px solid; background: none; color: inherit; font-size: .7rem; opacity: .7; box-shadow: none }

/* Some phones say that they can hover, so this asks only whether there's a touch screen. */
@media (any-pointer: coarse) { kbd { display: none } }
