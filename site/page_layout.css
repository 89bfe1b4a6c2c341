/* Where the parts of the page go, in each size of window. How a part looks is in the sheet beside
   its view. Those sheets come after this one, so a rule here that overrides them begins with main.

   The lengths below keep README.md's rules on what stays in view. They come from measuring the
   parts, so add them up again if a part changes its height. */
main {
  /* The offer card is 13.75rem high and three pieces of news are 11.75rem. There's 1rem between
     them, and .5rem to spare. */
  --offer-and-news: 27rem;

  /* Upright, the window must also show the header (2.5rem), the purse (4rem), the stalls ahead
     (4rem) and the compact offer card (11.5rem). There are three gaps of .5rem, and 1rem to spare. */
  --all-but-the-square: 24.5rem;

  /* Upright, the middle of a pause is below two warnings of two lines each (5.6rem) and half of its
     own height (1.35rem), with .8rem to spare. */
  --clear-of-warnings: 7.75rem;
}

/* In a large window, the square fills the stage, and the panel scrolls beside it. */
main {
  position: relative;
  display: grid;
  grid-template: "stage header" auto "stage panel" minmax(0, 1fr) / minmax(0, 1fr) 23.5rem;
  height: 100dvh;
}

main > header { grid-area: header; padding: 1rem 1.25rem .5rem }
.stage { grid-area: stage; position: relative; min-height: 0 }
.panel { grid-area: panel; display: flex; flex-direction: column; gap: 1rem; padding: .5rem 1.25rem 1rem; overflow-y: auto }

/* Trade stays put in a scrolled window only if the browser doesn't scroll to follow the news, and
   if what's below it never gets shorter. So whatever comes and goes there shares one height. The
   warnings go under Trade, and the news gives up its room to them. */
main, .panel { overflow-anchor: none }
.dealings { display: flex; flex: 1 0 auto; flex-direction: column; gap: inherit; height: var(--offer-and-news) }
.news { flex: 1; overflow: hidden auto }

/* These are the small changes that a narrow or a short window needs. */
@media (max-width: 1000px), (max-height: 540px) { main .ahead { display: grid } }
@media (max-width: 680px), (max-height: 540px) { main .tray { padding: .5rem } }

@media (max-height: 540px) {
  main > header { padding-block: .1rem }
  .panel { gap: .4rem; padding-top: 0 }
}

/* Start comes before the rules here, so that it needs no scrolling. */
@media (max-width: 600px), (max-height: 640px) { .opening { order: -1 } }

/* There are three small layouts, and each has all the windows of the one before it: an upright
   window is also compact, and a compact one is also crowded. So each query is the last one with one
   more line, and a change to a line has to be made in those below it too. */

/* UPRIGHT. The square goes on top and the page scrolls. The square leaves just enough room for the
   purse and the offer. */
@media
  (max-width: 1000px) and (orientation: portrait), (max-width: 600px)
{
  main { grid-template: "header" auto "stage" auto "panel" 1fr / minmax(0, 1fr); height: auto; min-height: 100dvh }
  main > header { padding: .25rem .25rem .25rem .75rem }
  .stage > svg { max-height: clamp(11rem, 100dvh - var(--all-but-the-square), 52dvh) }

  /* In one row, a pause fits between two warnings and a practice's mark. */
  main .paused { top: max(57%, var(--clear-of-warnings)); grid-auto-flow: column; width: max-content; padding: .35rem }
  .panel { gap: .5rem; width: min(100%, 32rem); margin: 0 auto; padding: .5rem .75rem 1rem; overflow: visible }
  main .pace-hint { margin-bottom: 0; padding-top: .5rem }

  /* At the bell, the paper takes the square's place, below the panel. */
  .phase-closed { grid-template-areas: "header" "panel" "stage"; grid-template-rows: auto auto 1fr }
  .phase-closed .stage > svg { display: none }
  main .tray { position: static; padding: .5rem .5rem 1.5rem; background: none }
}

/* COMPACT. The purse and the offer card are smaller. */
@media
  (max-width: 1000px) and (orientation: portrait), (max-width: 600px),
  (max-height: 540px)
{
  main .purse-card { display: grid; grid-template: 1.75rem / auto 1fr; align-items: center; column-gap: .75rem }
  main .purse { font-size: 1.4rem; white-space: nowrap }
  main .worth { font-size: .75rem; line-height: 1.2; text-align: right }
  main :is(.stops, .clock) { grid-column: 1 / -1 }
  main .stops { margin-top: .25rem }

  main .offer { padding: .4rem .6rem .6rem }
  main .terms { gap: 0; height: 6rem }
  main .swap { font-size: 1rem }
  main :is(.advice, .swaps, .next ~ .rounding) { font-size: .75rem }
  main .next { font-size: .85rem }
  main .go { min-height: 2rem; margin-top: -.25rem }
  main .time-left { margin: .3rem 0 .4rem }
}

/* CROWDED. Under Trade the warnings could be off the screen, so they go over the harbor, and a
   practice's mark moves out of their way. They keep to the stage, where only a pause has buttons,
   so the rest of the time they can follow a scroll. */
@media
  (max-width: 1000px) and (orientation: portrait), (max-width: 600px),
  (max-height: 540px),
  (max-width: 1000px) and (max-height: 640px)
{
  /* This finds the stage from inside the panel, so long as nothing between it and main is
     positioned. */
  .room-for-cautions { position: absolute; grid-area: stage; inset: 0 .25rem 1.5rem; pointer-events: none }
  .cautions { display: grid; width: fit-content }
  .phase-walking .cautions { position: sticky; top: 0 }
  main .caution { margin-top: .25rem; padding: .25rem .5rem; font-size: .85rem; line-height: 1.2; pointer-events: auto }
  main .practice-mark { inset: auto auto .2rem .3rem; font-size: .75rem }
}
