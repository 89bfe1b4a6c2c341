.paper {
  --ink: #33291f;
  --tone: #6d6152;
  container-type: inline-size;
  width: min(100%, 48rem);
  margin: auto;
  padding: 2rem clamp(.9rem, 4%, 2rem) 2.25rem;
  background: #fbf5e4;
  color: var(--ink);
  animation: unroll .6s ease-out;

  /* The top and bottom edges are torn. */
  mask:
    conic-gradient(from 135deg at top, #000 90deg, #0000 0) top / 16px 51% repeat-x,
    conic-gradient(from -45deg at bottom, #000 90deg, #0000 0) bottom / 16px 51% repeat-x;
}

.gained { --tone: #1d7040 }
.lost { --tone: #b5321f }
.side-loop:not(.gained, .lost) { --tone: #6d6152 }

h2 { margin-bottom: .5rem; outline: none; scroll-margin-top: 7rem; font: italic 700 1.6rem var(--font-heading); text-align: center }
.balance { display: flex; justify-content: space-between; padding: .7rem 0; font: 1.15rem var(--font-heading) }
.balance:last-child { padding-bottom: 0; border-top: 4px double var(--ink); font-size: 1.4rem }
.nothing { padding: 2rem 0; border-top: 1px dashed #a8997f; color: var(--tone); text-align: center }

.loop { display: grid; grid-template-columns: 10.5rem 1fr; align-items: center; gap: 0 1.25rem; padding: .7rem 0; border-top: 1px dashed #a8997f }
h3 { grid-column: 1 / -1; display: flex; justify-content: space-between; font: 700 1.1rem var(--font-heading) }
h3 strong, .side-loop strong, svg { color: var(--tone) }
svg { overflow: visible }

ol { padding-left: 1.7rem; font-size: .925rem; font-variant-numeric: tabular-nums }
li { margin: .2rem 0 }
li::marker { color: var(--tone); font-weight: 700 }

/* The torn edge would cut off a line that's too long, so a line wraps between its parts. */
.trade-line span { display: inline-block; white-space: nowrap }
.changer { min-width: max(24%, 6em); font-style: italic }
.sum { min-width: max(42%, 9.6em) }
.got { font-weight: 600 }
.got :global(svg) { margin-right: .3em }

/* Practice from here goes at the end of its trade's line, and below it only if there's no room. */
ol .trade-line { display: inline }
ol .changer { min-width: 6.4em }
ol .sum { min-width: 10.6em; padding-right: .6em }
li > :global(button) { float: right }
li::after { content: ""; display: block; clear: right }

.side-loop { display: flex; align-items: center; gap: .75rem; margin-top: .4rem; padding: .2rem .6rem; border-radius: 6px; background: #f1e8cf; font-size: .875rem }
.side-loop svg { width: 4.5rem; flex: none }

@keyframes unroll { from { opacity: 0; translate: 0 3rem } }

@container (max-width: 43rem) { ol { font-size: .8rem } }

@container (max-width: 33rem) {
  .loop { grid-template-columns: 1fr }
  .loop > svg { width: 10.5rem; margin: auto }
}
