/* On a wide screen, controls.css moves this to the end of the mornings' row. */
.team-choice { display: flex; gap: 8px; align-items: center; justify-self: start; margin: 4px 12px 8px }
.team-choice select { width: auto }
