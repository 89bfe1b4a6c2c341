.purse { display: flex; align-items: center; gap: .3em; font: 700 2.1rem/1.2 var(--font-heading) }
.worth, .clock { color: var(--faint-chalk); font-size: .875rem }
.clock { display: flex; justify-content: space-between }
.stops { display: flex; gap: 2px; margin: .6rem 0 .25rem }
.stops span { flex: 1; height: 8px; border-radius: 2px; background: #ffffff1f }
.stops span:nth-child(10n):not(:last-child) { margin-right: 5px }
.stops .past { background: #f7d774 }

@media (max-width: 1000px) and (orientation: portrait), (max-width: 600px), (max-height: 540px) {
  section { display: grid; grid-template: 1.75rem / auto 1fr; align-items: center; column-gap: .75rem }
  .purse { font-size: 1.4rem; white-space: nowrap }
  .worth { font-size: .75rem; line-height: 1.2; text-align: right }
  .stops, .clock { grid-column: 1 / -1 }
  .stops { margin-top: .25rem }
}
