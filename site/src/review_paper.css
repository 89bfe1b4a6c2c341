.legend { color: var(--tone); font-size: .875rem; text-align: center }

.point { display: grid; gap: .4rem; padding: .8rem 0; border-top: 1px dashed var(--ruling); font-size: .925rem }
h3 { display: flex; flex-wrap: wrap; align-items: center; gap: .2rem .6rem; font: 700 1.1rem var(--font-heading) }
h3 strong { margin-left: auto; color: var(--tone) }
mark { padding: .1rem .5rem; border-radius: 1rem; background: var(--tone); color: #fff; font: 700 .75rem var(--font-sans) }

dl { display: grid; grid-template-columns: 1fr 1fr; gap: .5rem; margin: 0 }
dl > div { padding: .3rem .6rem; border-radius: 6px; background: var(--shading) }
.marked dl > div { background: #f6dcc8 }
dt { color: inherit; font-size: .8rem }
dd { margin: 0; color: inherit }
.figure { font: 700 1.15rem var(--font-heading) }
.outside { font-size: .8rem }
p.outside { text-align: right }
ul { padding: 0; list-style: none; font-size: .85rem; font-variant-numeric: tabular-nums }
li { margin: .2rem 0 }

.back { display: flex; margin: 1.25rem auto 0 }
