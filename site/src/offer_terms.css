/* The compact style is in site/page_layout.css. */

/* The height is fixed, so that the buttons never move under a finger. */
.terms { display: flex; flex-direction: column; gap: .2rem; height: 6.9rem }
.terms:has(:global(.go), .next) { gap: 0; line-height: 1.2 }
h2 { font-size: 1.1rem; font-style: italic; color: var(--faint-chalk) }
:global(.offer.open) h2 { color: #f7d774 }
.heading { display: flex; align-items: center; justify-content: space-between; white-space: nowrap }
.advice { padding: 0 .4rem; border-radius: 1rem; background: #ffffff22; font-size: .85rem }
.would-trade { background: var(--gain); color: #0d2a18 }
.swap { display: flex; align-items: center; justify-content: space-between; font-size: 1.1rem; font-weight: 700; white-space: nowrap }
.amount { display: inline-flex; align-items: center; gap: .3em }
.arrow { color: var(--faint-chalk) }
.rounding { font-size: .85rem; color: var(--faint-chalk); font-variant-numeric: tabular-nums }
.verdict { margin-top: auto; color: var(--faint-chalk) }
.verdict strong { font-size: 1.15rem }
.verdict.good { color: var(--gain) }
.verdict.bad { color: var(--loss) }
.swaps { font-size: .85rem; color: var(--faint-chalk) }
.next { display: flex; align-items: baseline; justify-content: space-between; margin-top: auto; white-space: nowrap }
.next .verdict { margin: 0; font-size: 1.15em }
