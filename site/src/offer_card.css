/* The compact style is in site/page_layout.css. */
.offer { padding: .9rem 1rem 1rem; border: 4px solid #7a4f2b; border-radius: 10px; background: var(--slate); color: var(--chalk); transition: border-color .15s }
.offer.open { border-color: #f7d774 }

.time-left { height: 4px; margin: .6rem 0; border-radius: 2px; background: #ffffff22 }
.open .time-left { background: #f7d774 }
.no-clock { visibility: hidden }
