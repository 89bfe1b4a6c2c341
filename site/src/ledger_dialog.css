h2 { margin-bottom: 1rem; font: italic 700 1.4rem var(--font-heading) }
form { margin-top: 1rem }
