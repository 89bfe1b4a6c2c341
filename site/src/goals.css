.goals { padding: .6rem; border-radius: 10px; background: var(--slate); text-align: center }
.goals ol { display: flex; justify-content: space-around; padding: 0; list-style: none }
.goals li { display: grid; margin: 0; font-weight: 600 }
.goals p { margin-top: .3rem; color: var(--faint-chalk); font-size: .85rem }
