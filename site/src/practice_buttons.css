.practice-from { border: 1px solid #a8997f; background: none; color: var(--ink) }
.practice-from:enabled:hover { background: #f1e8cf }
.quiet { min-height: 1.5rem; padding: 0 .25rem; border: 0; color: #6d6152; font-size: .75rem; font-weight: 400; text-decoration: underline dotted; text-underline-offset: .2em }
