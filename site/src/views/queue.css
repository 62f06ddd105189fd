.chart { pointer-events: none }
.hem, .ribbon, .last-drop { pointer-events: auto }

.hem, .ribbon, .proboscis { fill: none; stroke-linecap: round; stroke-linejoin: round }
.hem { stroke: #081b27; stroke-width: 11 }
.ribbon { stroke: currentColor; stroke-width: 6.5 }
.proboscis { stroke: var(--tear); stroke-width: 2 }
.last-drop { fill: #fff; stroke: currentColor; stroke-width: 4 }

.ribbons { transition: opacity 200ms }
.dimmed { opacity: 0.4 }
.lit .hem { stroke: #fff; stroke-width: 13 }
.lit .ribbon { stroke-width: 9 }

.blink-band { fill: var(--tear); opacity: 0.16 }

text { font: 600 18px var(--font-display); fill: var(--mist) }
.caption { letter-spacing: 0.1em; text-transform: uppercase }
.tick { text-anchor: middle }
.tick path { stroke: var(--mist); stroke-width: 1.5 }
.blink text { font-size: 22px; font-style: italic; text-transform: uppercase; fill: #fff }
