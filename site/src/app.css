/* Where these go, and how they change in a small window, is in site/page_layout.css. */
main { background: var(--night); color: var(--chalk) }
header { display: flex; align-items: center }

/* The title may wrap to make room for Pause, which mustn't push the rest down. */
h1 { display: flex; align-items: center; height: 2rem; margin-right: auto; font-size: 1.25rem; font-style: italic; line-height: 1 }

.tray { position: absolute; inset: 0; display: flex; padding: 1.5rem; overflow-y: auto; background: #10202599 }
.paused { position: absolute; top: 57%; left: 50%; display: grid; gap: .5rem; width: 11rem; padding: .75rem; translate: -50% -50%; border-radius: 14px; background: var(--night); box-shadow: 0 6px 30px #0008 }
.practice-mark { position: absolute; top: 1rem; left: 1rem; padding: .1em .8em; border-radius: 1rem; background: #f4f1e6; color: var(--night); font-size: 1.25rem; font-weight: 700; letter-spacing: .08em; text-transform: uppercase }

/* A practice is on blue slate, so that it's never taken for the real walk. */
.practice { --night: #1c2240; --slate: #2b3358 }

.unsaved { color: var(--loss); font-size: .85rem }
.segmented { align-self: start; flex: none }
.pace-hint { margin: auto 0 -.6rem; color: var(--faint-chalk); font-size: .8rem }
