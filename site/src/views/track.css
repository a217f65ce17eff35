polyline { fill: none; stroke-linecap: round; stroke-linejoin: round }
.casing { opacity: 0.7; stroke: var(--card); stroke-width: 4 }
.path { stroke: var(--flying); stroke-dasharray: 5 4; stroke-width: 1.8 }

.start > * { scale: var(--map-text, 1) }
.start rect { fill: var(--flying) }

.start text {
  dominant-baseline: central;
  fill: var(--card);
  font-size: 11px;
  font-weight: 700;
  text-anchor: middle;
}

.flown { stroke: var(--flying); stroke-width: 3.5 }
.aircraft { stroke: var(--foreground); stroke-width: 2.5 }
.aircraft circle { fill: var(--card); stroke-width: 2 }
