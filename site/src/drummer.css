.glove path { fill: #fffaf0; stroke: var(--ink); stroke-width: 2.5; stroke-linejoin: round }
.glove.catching path { fill: var(--gold) }
.glove text { fill: var(--ink); font-size: 17px; font-weight: 700; text-anchor: middle }
