.shape { stroke: var(--ink); stroke-width: 3; stroke-linecap: round; stroke-linejoin: round }
.shell { fill: var(--tone) }
.skin { fill: var(--cream) }
.cord { fill: none; stroke: var(--cream) }
.stand { fill: none; stroke: #c4bad6; stroke-width: 5 }
.ripple { fill: none; stroke: var(--tone); stroke-width: 5 }
.shadow { fill: #0005 }
.drum text { fill: var(--cream); font-size: 15px; opacity: 0.75; text-anchor: middle }

.aimed .shadow { fill: var(--tone); opacity: 0.5 }
.drum.aimed text { font-weight: 700; opacity: 1 }

@media (orientation: portrait) {
  .drum text { font-size: 17px }
}
