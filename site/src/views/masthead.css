header {
  display: flex;
  flex-wrap: wrap;
  gap: 10px 24px;
  align-items: center;
  justify-content: space-between;
  grid-column: 1 / -1;
}

h1 {
  font: italic 700 clamp(1.6rem, 3vw, 2.3rem) / 1 var(--font-display);
  letter-spacing: 0.01em;
  text-transform: uppercase;
  color: var(--chalk);
}

h1 em { color: var(--gold) }
p { margin: 2px 0 0; font-size: 0.85rem; color: var(--mist) }
.refusal { width: fit-content; padding-inline: 8px; border-radius: 4px; background: var(--gold); font-weight: 700; color: var(--ink) }

/* It fits on one line from 320 pixels up, and wraps only if the viewer's fonts are much wider. */
.score-bug {
  display: flex;
  flex: 0 1 29rem;
  flex-wrap: wrap;
  gap: 0;
  min-width: fit-content;
  margin: 0;
  overflow: hidden;
  border-radius: 8px;
  background: var(--card);
  white-space: nowrap;
}

.score-bug div { padding: 6px 12px }
.score-bug .clock { min-width: 5.6rem; background: var(--border) }
.score-bug .on-air { background: var(--on-air) }
.score-bug .drinker { flex: 1; min-width: max-content }

dt {
  font-size: 0.66rem;
  font-weight: 700;
  letter-spacing: 0.08em;
  text-transform: uppercase;
  color: var(--mist);
}

.clock dt { color: #fff }
dd { margin: 0; font: 700 1.4rem / 1.1 var(--font-display) }

/* A phone has no room for six more digits, so there the morning has a line of its own. */
@media (width < 32rem) {
  .score-bug .morning {
    display: flex;
    flex-basis: 100%;
    gap: 8px;
    align-items: baseline;
    padding-block: 2px;
    background: var(--secondary);
  }

  .morning dd { font-size: 1.05rem }
}

@media (width < 25rem) {
  .score-bug div { padding-inline: 6px }
  .score-bug .clock { min-width: 4.4rem }
  dt { letter-spacing: 0 }
  dd { font-size: 1.15rem }
}
