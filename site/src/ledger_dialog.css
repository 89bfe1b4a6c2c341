h2 { margin-bottom: 1rem; font: italic 700 1.4rem var(--font-heading) }
form { margin-top: 1rem }

/* The four columns need nearly all of a phone's width. */
@media (max-width: 400px) { :global(dialog.ledger) { padding-inline: .6rem } }
