/* The compact style is in site/page_layout.css. */
.purse { display: flex; align-items: center; gap: .3em; font: 700 2.1rem/1.2 var(--font-heading) }
.worth, .clock { color: var(--faint-chalk); font-size: .875rem }
.clock { display: flex; justify-content: space-between }
.stops { display: flex; gap: 2px; margin: .6rem 0 .25rem }
.stops span { flex: 1; height: 8px; border-radius: 2px; background: #ffffff1f }
.stops span:nth-child(10n):not(:last-child) { margin-right: 5px }
.stops .past { background: #f7d774 }
