main {
  display: grid;
  grid-template: "stage header" auto "stage panel" minmax(0, 1fr) / minmax(0, 1fr) 23.5rem;
  height: 100dvh;
  background: var(--night);
  color: var(--chalk);
}

header { grid-area: header; display: flex; align-items: center; padding: 1rem 1.25rem .5rem }
h1 { margin-right: auto; font-size: 1.25rem; font-style: italic }

.stage { grid-area: stage; position: relative; min-height: 0 }
.tray { position: absolute; inset: 0; display: flex; padding: 1.5rem; overflow-y: auto; background: #10202599 }
.paused { position: absolute; top: 57%; left: 50%; display: grid; gap: .5rem; width: 11rem; padding: .75rem; translate: -50% -50%; border-radius: 14px; background: var(--night); box-shadow: 0 6px 30px #0008 }

.panel { grid-area: panel; display: flex; flex-direction: column; gap: 1rem; padding: .5rem 1.25rem 1rem; overflow-y: auto }
.paces { display: flex; justify-content: space-between; gap: .5rem }
.pace-hint { margin: auto 0 -.6rem; color: var(--faint-chalk); font-size: .8rem }
