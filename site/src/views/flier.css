text {
  font: 700 17px var(--font-display);
  text-anchor: middle;
  stroke: var(--ink);
  stroke-width: 4;
  stroke-linejoin: round;
  paint-order: stroke;
}
