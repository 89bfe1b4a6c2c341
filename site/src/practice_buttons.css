.practice-from { border: 1px solid #a8997f; background: none; color: var(--ink) }
.practice-from:enabled:hover { background: #f1e8cf }
