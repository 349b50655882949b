.guide { fill: none; stroke: var(--tone); stroke-width: 4; stroke-linecap: round; stroke-dasharray: 0 11 }
.spare { --tone: var(--cream) }
