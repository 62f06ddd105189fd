.streamer { fill: none; stroke-width: 5; stroke-linecap: round; stroke-linejoin: round; opacity: 0.7 }
.crown { fill: var(--gold); stroke: var(--ink); stroke-width: 1.5; pointer-events: none }
.salt { fill: #fff; opacity: 0.3 }

text { font: 500 20px var(--font-display); fill: var(--chalk) }
.prize { font-size: 17px; font-weight: 700; letter-spacing: 0.1em; text-transform: uppercase; fill: var(--gold) }
.winner { font-size: 29px; font-style: italic; font-weight: 700 }
