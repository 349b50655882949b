.guide { fill: none; stroke: var(--tone); stroke-width: 4; stroke-linecap: round; stroke-dasharray: 0 11 }
.spare { --tone: var(--cream) }

.shout {
  fill: var(--alarm);
  stroke: var(--ink);
  stroke-width: 8;
  stroke-linejoin: round;
  paint-order: stroke;
  font: 700 36px var(--font-heading);
  text-anchor: middle;
}
