.paper {
  --ink: #33291f;
  --faint-ink: #6d6152;
  --ruling: #a8997f;
  --shading: #f1e8cf;

  /* This is green within whatever gained, and red within whatever lost. */
  --tone: var(--faint-ink);

  container-type: inline-size;
  width: min(100%, 48rem);
  margin: auto;
  padding: 2rem clamp(.9rem, 4%, 2rem) 2.25rem;
  background: #fbf5e4;
  color: var(--ink);
  animation: unroll .6s ease-out;

  /* The top and bottom edges are torn. */
  mask:
    conic-gradient(from 135deg at top, #000 90deg, #0000 0) top / 16px 51% repeat-x,
    conic-gradient(from -45deg at bottom, #000 90deg, #0000 0) bottom / 16px 51% repeat-x;
}

.paper :global(.gained) { --tone: #1d7040 }
.paper :global(.lost) { --tone: #b5321f }

h2 { margin-bottom: .5rem; outline: none; scroll-margin-top: 7rem; font: italic 700 1.6rem var(--font-heading); text-align: center }
.balance { display: flex; justify-content: space-between; padding: .7rem 0; font: 1.15rem var(--font-heading) }
.balance:last-child { padding-bottom: 0; border-top: 4px double var(--ink); font-size: 1.4rem }
.nothing { padding: 2rem 0; border-top: 1px dashed var(--ruling); color: var(--tone); text-align: center }

/* The torn edge would cut off a line that's too long, so a line wraps between its parts. */
.trade-line span { display: inline-block; white-space: nowrap }
.changer { min-width: max(24%, 6em); font-style: italic }
.sum { min-width: max(42%, 9.6em) }
.got { font-weight: 600 }
.got :global(svg) { margin-right: .3em }

@keyframes unroll { from { opacity: 0; translate: 0 3rem } }
