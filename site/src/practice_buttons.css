.practice-from { border: 1px solid var(--ruling); background: none; color: var(--ink) }
.practice-from:enabled:hover { background: var(--shading) }
.quiet { min-height: 1.5rem; padding: 0 .25rem; border: 0; color: var(--faint-ink); font-size: .75rem; font-weight: 400; text-decoration: underline dotted; text-underline-offset: .2em }
