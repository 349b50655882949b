.ball { fill: var(--tone) }
.trail { fill: none; stroke: var(--tone); stroke-linecap: round; stroke-linejoin: round; opacity: 0.22 }
