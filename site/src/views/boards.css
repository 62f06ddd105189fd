text { font: 500 19px var(--font-display); fill: var(--mist) }

.title, .team-name, .podium-rank { font-style: italic; font-weight: 700; text-transform: uppercase }
.title { font-size: 42px; fill: var(--chalk) }

.plate { fill: #06141a; opacity: 0.5 }
.rank { font-weight: 700; text-anchor: end }
.figure { font-size: 16px; text-anchor: middle }
.drank { fill: #fff }

.spotlight { fill: #fff; opacity: 0.06 }
.medal-1 { fill: var(--gold) }
.medal-2 { fill: #cbd9df }
.medal-3 { fill: #dd9f6b }
.podium-rank { font-size: 42px; text-anchor: middle; fill: var(--ink) }
.podium-figure { font-weight: 700; fill: var(--ink) }

.team { transition: translate 800ms ease-in-out }
.team-name { font-size: 27px; fill: currentColor }
.species { font: italic 18px Georgia, serif }
.total { font-size: 22px; fill: #fff }

.label { font-size: 16px; text-anchor: middle }
.points { font-size: 22px; text-anchor: middle; fill: #fff }
.round rect { fill: #fff; opacity: 0.09 }
.season-total .points { font-size: 38px; font-style: italic; font-weight: 700 }
