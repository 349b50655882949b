.ball { fill: var(--tone) }
.trail { fill: none; stroke: var(--tone); stroke-linecap: round; stroke-linejoin: round; opacity: 0.22 }

/* A ball that's on its way back is hollow, with a broken rim. */
.called .body { fill: var(--ink); stroke: var(--tone); stroke-width: 6; stroke-dasharray: 9 4.6 }

.faded { opacity: 0.35 }
.halo { fill: none; stroke: #fff; stroke-width: 5 }
.mark { fill: none; stroke: var(--gold); stroke-width: 5 }
