/* site/page_layout.css shows this in a small window. */
.ahead { display: none; grid-template-columns: repeat(4, minmax(0, 1fr)); gap: 3px; min-height: 4rem; padding: 0; list-style: none; font-size: .75rem }
li { margin: 0; padding: .15rem .2rem; border-radius: 6px; background: var(--slate) }
.name { font: italic 600 .85rem var(--font-heading); text-align: center }
.quote { display: flex; align-items: center; justify-content: space-between; opacity: .7; white-space: nowrap }
.quote.held { opacity: 1 }
.percent { padding: 0 .15em; border: 1px dashed transparent; border-radius: 1em; color: var(--faint-chalk) }
.good { border-color: var(--gain); color: var(--gain) }
.lasting .good { border-style: solid; background: var(--gain); color: #0d2a18; font-weight: 700 }
