.controls {
  display: flex;
  flex-wrap: wrap;
  gap: 8px;
  align-items: center;
  padding: 8px 12px;
}

.timeline { display: grid; flex: 1 1 15rem }
.timeline input { width: 100%; height: 20px; min-height: 0; margin: 0 }

/* The margin is half a thumb, which lines the strip up with the slider. */
.timeline svg {
  width: calc(100% - 16px);
  height: 11px;
  margin-inline: 8px;
  shape-rendering: crispEdges;
}

.mornings { display: flex; flex: 1 1 100%; flex-wrap: wrap; gap: 0 8px; align-items: center }
.mornings form { display: flex; flex-direction: row; gap: 0; margin: 0 }
.mornings input { width: 5rem; border-radius: var(--radius) 0 0 var(--radius); text-align: center }
.mornings form button { border-radius: 0 var(--radius) var(--radius) 0 }
.mornings p { margin: 0; font-size: 0.9rem; color: var(--gold) }

@media (width < 48rem) {
  .controls { justify-content: space-between }
  .controls button:not(.icon) :global(svg) { display: none }
}
