main {
  position: relative;
  display: grid;
  grid-template: "stage header" auto "stage panel" minmax(0, 1fr) / minmax(0, 1fr) 23.5rem;
  height: 100dvh;
  background: var(--night);
  color: var(--chalk);
}

header { grid-area: header; display: flex; align-items: center; padding: 1rem 1.25rem .5rem }

/* The title may wrap to make room for Pause, which mustn't push the rest down. */
h1 { display: flex; align-items: center; height: 2rem; margin-right: auto; font-size: 1.25rem; font-style: italic; line-height: 1 }

.stage { grid-area: stage; position: relative; min-height: 0 }
.tray { position: absolute; inset: 0; display: flex; padding: 1.5rem; overflow-y: auto; background: #10202599 }
.paused { position: absolute; top: 57%; left: 50%; display: grid; gap: .5rem; width: 11rem; padding: .75rem; translate: -50% -50%; border-radius: 14px; background: var(--night); box-shadow: 0 6px 30px #0008 }
.practice-mark { position: absolute; top: 1rem; left: 1rem; padding: .1em .8em; border-radius: 1rem; background: #f4f1e6; color: var(--night); font-size: 1.25rem; font-weight: 700; letter-spacing: .08em; text-transform: uppercase }

/* A practice is on blue slate, so that it's never taken for the real walk. */
.practice { --night: #1c2240; --slate: #2b3358 }

.panel { grid-area: panel; display: flex; flex-direction: column; gap: 1rem; padding: .5rem 1.25rem 1rem; overflow-y: auto }

/* Trade stays put in a scrolled window only if the browser doesn't scroll to follow the news, and
   if what's below it never gets shorter. So whatever comes and goes there shares one height. */
main, .panel { overflow-anchor: none }
.dealings { display: flex; flex: 1 0 auto; flex-direction: column; gap: inherit; height: 27rem }

.unsaved { color: var(--loss); font-size: .85rem }
.segmented { align-self: start; flex: none }
.pace-hint { margin: auto 0 -.6rem; color: var(--faint-chalk); font-size: .8rem }

/* In these windows a warning goes over the harbor, so the mark moves out of its way. */
@media (max-width: 1000px) and (orientation: portrait), (max-width: 600px), (max-height: 540px), (max-width: 1000px) and (max-height: 640px) {
  .practice-mark { inset: auto auto .2rem .3rem; font-size: .75rem }
}

@media (max-height: 540px) {
  header { padding-block: .1rem }
  .panel { gap: .4rem; padding-top: 0 }
}

@media (max-height: 540px), (max-width: 680px) { .tray { padding: .5rem } }

/* On an upright phone or tablet, the square goes on top and the page scrolls. It leaves just enough
   room for the purse and the offer, which have their small style in these windows. */
@media (max-width: 1000px) and (orientation: portrait), (max-width: 600px) {
  main { grid-template: "header" auto "stage" auto "panel" 1fr / minmax(0, 1fr); height: auto; min-height: 100dvh }
  header { padding: .25rem .25rem .25rem .75rem }
  .stage > :global(svg) { max-height: clamp(11rem, 100dvh - 24.5rem, 52dvh) }

  /* In one row, a pause fits between two warnings and a practice's mark. */
  .paused { top: max(57%, 7.75rem); grid-auto-flow: column; width: max-content; padding: .35rem }
  .panel { gap: .5rem; width: min(100%, 32rem); margin: 0 auto; padding: .5rem .75rem 1rem; overflow: visible }
  .pace-hint { margin-bottom: 0; padding-top: .5rem }

  .phase-closed { grid-template-areas: "header" "panel" "stage"; grid-template-rows: auto auto 1fr }
  .phase-closed .stage > :global(svg) { display: none }
  .tray { position: static; padding: .5rem .5rem 1.5rem; background: none }
}
