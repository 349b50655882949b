figure { display: flex; flex: 1; flex-direction: column; min-height: 9rem; margin: 0; overflow: hidden }
figure, svg { mask: linear-gradient(#000 90%, #0000) }
figcaption { margin: 0 0 0.2rem; color: var(--faded); font-size: 0.8rem }
svg { flex: none; width: 100% }

text { fill: var(--faded); font-size: 11px; text-anchor: end }
.hand { fill: var(--cream); font-weight: 700; text-anchor: middle }
.heading { fill: var(--night) }
.now { fill: #ffffff1c }
line { stroke: var(--rule); stroke-width: 0.7 }
polyline { fill: none; stroke: var(--tone); stroke-width: 1.2; opacity: 0.35 }

.caught circle { fill: var(--tone) }
.proposed circle { fill: none; stroke: var(--tone); stroke-width: 2 }
.clash { stroke: #fff; stroke-width: 3; stroke-linecap: round }

@media (orientation: portrait) {
  figure { grid-area: ladder; justify-self: center; width: min(100%, 26rem); padding: 0.75rem }
}
