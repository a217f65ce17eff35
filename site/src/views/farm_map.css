.farm-map { display: block; width: 100%; background: var(--ground); user-select: none }
text { fill: var(--foreground); font-size: calc(13px * var(--map-text, 1)); text-anchor: middle }

.rings circle { fill: none; stroke: var(--ring-line); stroke-dasharray: 2 5; stroke-linecap: round }
.scale path { fill: none; stroke: var(--foreground); stroke-width: 1.5 }
.scale text { text-anchor: start }

.hedge { fill: var(--unflown); stroke: var(--hedge); stroke-width: 2.5 }
.strip { fill: var(--mark); stroke: var(--furrow); stroke-width: 0.8; transition: fill 0.5s }
.strip[data-mark="rejected"] { fill: url(#rejected-bands) }
.rejected-band { fill: var(--foreground) }
.between-bands { fill: var(--card) }
.is-fine .strip { stroke: none }

.field-name {
  dominant-baseline: central;
  font-family: var(--font-heading);
  font-size: calc(17px * var(--map-text, 1));
  font-weight: 700;
  paint-order: stroke;
  pointer-events: none;
  stroke: var(--card);
  stroke-linejoin: round;
  stroke-width: 5px;
}

.flight-number circle { fill: var(--card); scale: var(--map-text, 1) }

.pad circle {
  fill: var(--foreground);
  scale: var(--map-text, 1);
  stroke: var(--card);
  stroke-width: 2.5;
}

.pad text { fill: var(--card) }
.flight-number text, .pad text { dominant-baseline: central; font-weight: 700 }

.wind-rose { pointer-events: none }
.wind-rose circle { fill: var(--card); stroke: var(--ring-line) }
.wind-rose path { fill: var(--cooling) }
.wind-rose .wind-words { text-anchor: end }

@media (width < 40rem) {
  .farm-map { --map-text: 1.6 }
}
