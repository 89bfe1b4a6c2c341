h2 { font: italic 700 1.4rem var(--font-heading); outline: none }
p { color: var(--faint-chalk); font-size: .925rem }
strong { color: var(--chalk) }
