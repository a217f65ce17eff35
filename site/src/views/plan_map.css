.grip {
  cursor: grab;
  fill: transparent;
  stroke-linejoin: round;
  stroke-width: 3;
}

.grip:hover, .grip.is-held { stroke: var(--flying) }
.grip.is-held { cursor: grabbing }
