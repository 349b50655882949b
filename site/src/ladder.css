figure { margin: 0 }
figcaption { margin: 0 0 0.2rem; color: var(--faded); font-size: 0.8rem }
svg { display: block; width: 100%; mask: linear-gradient(#000 88%, #0000) }

text { fill: var(--faded); font-size: 11px; text-anchor: end }
.hand { fill: var(--cream); font-weight: 700; text-anchor: middle }
.heading { fill: var(--night) }
.now { fill: #ffffff1c }
line { stroke: var(--rule); stroke-width: 0.7 }
polyline { fill: none; stroke: var(--tone); stroke-width: 1.2; opacity: 0.35 }

.caught circle { fill: var(--tone) }
.proposed circle { fill: none; stroke: var(--tone); stroke-width: 2 }
.clash { stroke: #fff; stroke-width: 3; stroke-linecap: round }
