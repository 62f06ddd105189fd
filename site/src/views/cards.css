aside { display: flex; flex-direction: column }
p, h2, dl, dd, ol, li { margin: 0 }

header {
  display: grid;
  grid-template-columns: 1fr 8.6rem;
  align-items: center;
  padding: 0 8px 0 16px;
  border-top: 5px solid;
  background: linear-gradient(115deg, color-mix(in srgb, currentColor 26%, var(--ink)), var(--ink) 75%);
}

h2 { font: italic 700 1.75rem / 1.15 var(--font-display); text-transform: uppercase; color: #fff }
.team, dt { font-size: 0.7rem; font-weight: 700; letter-spacing: 0.08em; text-transform: uppercase }
.style { font-size: 0.9rem; color: var(--chalk) }

.about { display: flex; gap: 8px; align-items: center; min-height: 4.6rem; padding-inline: 16px }
.about p { display: grid; flex: 1 }
.about span { font-size: 0.82rem; font-style: italic; line-height: 1.25; color: var(--mist) }

dl { display: flex; justify-content: space-between; padding: 0 16px 12px }
.season { margin-inline: 16px; padding: 8px 0 10px; border-top: 1px solid var(--border) }
.season div:last-child { text-align: end }
dl div { display: block }
dt { color: var(--mist) }
dd { font: 700 1.6rem / 1.15 var(--font-display) }

.blinks { padding: 0 16px 12px; font-size: 0.85rem }
.blinks li { display: flex; gap: 10px; align-items: baseline; padding-block: 7px; border-top: 1px solid var(--border) }
.blinks span { flex: 1; color: var(--mist) }
