.dimmed { fill-opacity: 0.6; stroke-opacity: 0.6 }

text { font: 700 17px var(--font-display); text-anchor: middle }
.points { font-size: 24px; fill: #fff }
.name, .points { stroke: var(--ink); stroke-width: 4; stroke-linejoin: round; paint-order: stroke }

/* The names wait for the field to spread out. */
.name, .points { animation: appear 500ms 600ms backwards }

@keyframes appear { from { opacity: 0 } }

.marker { pointer-events: none }
.marker circle { fill: none; stroke: #fff; stroke-width: 3 }
.marker path { stroke: var(--ink); stroke-width: 2 }
.marker text { font-size: 20px; fill: var(--ink) }
