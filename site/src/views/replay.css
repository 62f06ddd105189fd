figure, p { margin: 0 }
svg { display: block; width: 100%; stroke-linecap: round; stroke-linejoin: round }
figure > svg, .slate { background: #040e13 }

.slate { display: flex; align-items: center; justify-content: space-between; padding: 2px 8px 0 16px }
.slate b { font: italic 700 1rem var(--font-display); text-transform: uppercase; color: var(--gold) }

.extra { stroke-width: 3; opacity: 0.22 }
.rival { stroke-width: 6 }
.hero { stroke-width: 10 }
.halo { fill: #040e13; stroke-width: 4 }

/* The rival is drawn just before the halo, and the hero just after it. */
g:has(+ .halo) :global(.butterfly) { opacity: 0.65 }
.halo + g :global(.butterfly > g) { stroke-width: 9; opacity: 1 }

text { font: 700 22px var(--font-display); stroke: #040e13; stroke-width: 5; paint-order: stroke }
.name { text-anchor: middle }
.place { fill: #fff }

.scrawl path { fill: none; stroke: #fff; stroke-width: 4 }
.scrawl text { font: italic 700 32px "Marker Felt", "Segoe Print", var(--font-display); text-anchor: middle; fill: #fff }

figcaption {
  display: grid;
  grid-template-columns: 3.2rem 1fr;
  gap: 8px 10px;
  align-items: center;
  margin: 0;
  padding: 10px 16px;
  font-size: 0.88rem;
  line-height: 1.3;
  color: var(--chalk);
}

.call { grid-column: 1 / -1 }
q { font-style: italic; color: var(--gold) }
cite { display: block; font-size: 0.75rem; font-style: normal; color: var(--mist) }

.shouting { animation: bounce 180ms infinite alternate }
.shouting .mouth { transform-origin: 30px 31px; animation: shout 130ms infinite alternate }

@keyframes bounce { to { transform: translateY(-3px) rotate(4deg) } }
@keyframes shout { to { transform: scaleY(0.3) } }

@media (prefers-reduced-motion: reduce) { .shouting, .shouting .mouth { animation: none } }
