.side-loop:not(.gained, .lost) { --tone: var(--faint-ink) }

.loop { display: grid; grid-template-columns: 10.5rem 1fr; align-items: center; gap: 0 1.25rem; padding: .7rem 0; border-top: 1px dashed var(--ruling) }
h3 { grid-column: 1 / -1; display: flex; justify-content: space-between; font: 700 1.1rem var(--font-heading) }
h3 strong, .side-loop strong, svg { color: var(--tone) }
svg { overflow: visible }

ol { padding-left: 1.7rem; font-size: .925rem; font-variant-numeric: tabular-nums }
li { margin: .2rem 0 }
li::marker { color: var(--tone); font-weight: 700 }

/* Practice from here goes at the end of its trade's line, and below it only if there's no room. */
ol :global(.trade-line) { display: inline }
ol :global(.changer) { min-width: 6.4em }
ol :global(.sum) { min-width: 10.6em; padding-right: .6em }
li > :global(button) { float: right }
li::after { content: ""; display: block; clear: right }

.side-loop { display: flex; align-items: center; gap: .75rem; margin-top: .4rem; padding: .2rem .6rem; border-radius: 6px; background: var(--shading); font-size: .875rem }
.side-loop svg { width: 4.5rem; flex: none }

@container (max-width: 43rem) { ol { font-size: .8rem } }

@container (max-width: 33rem) {
  .loop { grid-template-columns: 1fr }
  .loop > svg { width: 10.5rem; margin: auto }
}
