/* The compact style is in site/page_layout.css. */
.go { min-height: 2.1rem; margin-top: -.45rem; padding: 0 .6rem; border: 1px solid #f7d774; background: none; color: #f7d774; font-weight: 700; touch-action: manipulation }
.go:enabled:hover { background: #ffffff22 }
.buttons { display: grid; grid-template-columns: 3fr 2fr; gap: .5rem }
.buttons button { min-height: 3rem; touch-action: manipulation }
.trade { font-size: 1.15rem; font-weight: 700 }
kbd { padding: 0 .35em; border: 1px solid; background: none; color: inherit; font-size: .7rem; opacity: .7; box-shadow: none }

/* Some phones say that they can hover, so this asks only whether there's a touch screen. */
@media (any-pointer: coarse) { kbd { display: none } }
