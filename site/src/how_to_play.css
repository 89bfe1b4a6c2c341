dl { display: grid; grid-template-columns: 3.4rem 1fr; gap: .7rem; margin: 0; font-size: .925rem; line-height: 1.4 }
dt { text-align: center }
dt:first-child { font-size: 2rem; line-height: 1 }
dd { margin: 0; color: var(--chalk) }
.bargain, .tag { display: flex; align-items: center; justify-content: center; gap: .2em; padding: .15rem 0; font-size: .85rem; font-weight: 700 }
.bargain { border: 1px dashed var(--gain); border-radius: 1rem; color: var(--gain) }
.lasting { border-style: solid; background: var(--gain); color: #0d2a18 }
.tag { border-radius: 5px; background: #fff3da; color: #3a2412 }
