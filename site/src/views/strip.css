.strip {
  display: flex;
  gap: 8px;
  align-items: center;
  padding: 4px 12px;
  border-bottom: 1px solid var(--border);
}

p { display: flex; flex: 1; gap: 0 12px; align-items: baseline; margin: 0 }
b { font: italic 700 1.2rem / 1.15 var(--font-display); text-transform: uppercase }
span { font: 500 1rem / 1.15 var(--font-display); color: var(--chalk) }
button { flex: none }

@media (width < 48rem) { p { flex-direction: column } }
@media (width < 23rem) { span { font-size: 0.9rem } }
@media (width >= 62rem) { .strip { display: none } }
