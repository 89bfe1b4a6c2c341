.chalked { fill: none; stroke: var(--chalk); stroke-width: 2.1; stroke-linecap: round; stroke-linejoin: round; animation: dry 4s ease-in }
.chalked path { stroke-dasharray: 1 2; animation: write .22s linear backwards }

/* Fresh chalk is yellow, and pales as it dries. */
@keyframes dry { from { stroke: #ffe066 } }
@keyframes write { from { stroke-dashoffset: 1.05 } }
