.lemons { display: inline-flex; gap: 0.1em }
.lemon { width: 1.2em; height: 1.2em; fill: none; stroke: #b5b0a0; stroke-width: 2; stroke-linejoin: round; rotate: -30deg }
.lemon.earned { fill: var(--lemon); stroke: var(--ink) }
