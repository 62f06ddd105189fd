rect { fill: var(--ink); opacity: 0.55 }
text { font: 500 19px var(--font-display); fill: var(--chalk) }
.side { font-weight: 700; text-transform: uppercase; fill: var(--gold) }
.footnote { font-size: 17px; text-anchor: middle; fill: var(--mist) }
