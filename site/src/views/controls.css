.controls {
  display: flex;
  flex-wrap: wrap;
  gap: 8px;
  align-items: center;
  padding: 8px 12px;
}

.timeline { display: grid; flex: 1 1 15rem }
.timeline input { width: 100%; height: 20px; min-height: 0; margin: 0 }

/* The margin is half a thumb, which lines the possession bar up with the slider. */
.timeline svg {
  width: calc(100% - 16px);
  height: 11px;
  margin-inline: 8px;
  shape-rendering: crispEdges;
}

.mornings { display: flex; flex: 1 1 100%; flex-wrap: wrap; gap: 0 8px; align-items: center }
.mornings form { display: flex; flex-direction: row; gap: 0; margin: 0 }
.mornings input { width: 5rem; border-radius: var(--radius) 0 0 var(--radius); text-align: center }
.mornings form button { border-radius: 0 var(--radius) var(--radius) 0 }
.mornings p { margin: 0; font-size: 0.9rem; color: var(--gold) }
.mornings p:not(:empty) { padding-block: 4px }

@media (width < 48rem) { .controls button:not(.icon) :global(svg) { display: none } }

/* A phone has three full rows: the time, the pace and the mornings. */
@media (width < 36rem) {
  .timeline { flex-basis: calc(100% - 4rem) }
  .segmented, .segmented + button { flex: 1 1 40% }
  .segmented button { flex: 1 }

  .mornings { gap: 0 6px }
  .mornings > button { flex: 1; height: auto; padding: 2px 4px; line-height: 1.1; white-space: normal }
  .mornings input { width: 4.4rem; padding-inline: 2px }
  .mornings form button { padding-inline: 8px }
  .mornings p { flex-basis: 100%; text-align: center }
}
