.controls {
  display: flex;
  flex-wrap: wrap;
  gap: 8px;
  align-items: center;
  padding: 8px 12px;
}

.timeline { display: grid; flex: 1 1 15rem }
.timeline input { width: 100%; height: 20px; min-height: 0; margin: 0 }

/* The margin is half a thumb, which lines the possession bar up with the slider. */
.timeline svg {
  width: calc(100% - 16px);
  height: 11px;
  margin-inline: 8px;
  shape-rendering: crispEdges;
}

.mornings { display: flex; flex: 1 1 100%; flex-wrap: wrap; gap: 0 8px; align-items: center }
.mornings form { display: flex; flex-direction: row; gap: 0; margin: 0 }
.mornings input { width: 5rem; border-radius: var(--radius) 0 0 var(--radius); text-align: center }
.mornings form button { border-radius: 0 var(--radius) var(--radius) 0 }
.mornings p { margin: 0; font-size: 0.9rem; color: var(--gold) }
.mornings p:not(:empty) { padding-block: 4px }

/* A wide screen has no height to spare for Show team, but has room for it after the mornings. It
   isn't one of the controls, since elsewhere it goes above the ticker. So it lies over their corner,
   in the same cell of the desk, and the mornings' row stops short of it. */
@container big-screen (width >= 46rem) {
  .desk {
    /* Show team is widest on a touch screen, at about 16.4rem, and the rest is a gap. */
    --room-for-show-team: 17rem;
    display: grid;
    grid-template-columns: 100%;
  }

  .controls, .desk > :global(.team-choice) { grid-area: 2 / 1 }
  .desk > :global(.team-choice) { place-self: end; z-index: 1 }
  .mornings { padding-inline-end: var(--room-for-show-team) }

  /* Controls are larger on a touch screen, so there the row has no room for icons. */
  @media (pointer: coarse) { .mornings :global(svg) { display: none } }
}

@media (width < 48rem) { .controls button:not(.icon) :global(svg) { display: none } }

/* A phone has three full rows: the time, the pace and the mornings. */
@media (width < 36rem) {
  .timeline { flex-basis: calc(100% - 4rem) }
  .segmented, .segmented + button { flex: 1 1 40% }
  .segmented button { flex: 1 }

  .mornings { gap: 0 6px }
  .mornings > button { flex: 1; height: auto; padding: 2px 4px; line-height: 1.1; white-space: normal }
  .mornings input { width: 4.4rem; padding-inline: 2px }
  .mornings form button { padding-inline: 8px }
  .mornings p { flex-basis: 100%; text-align: center }
}
