.reminder > :global(*) { margin-bottom: .8rem }

.windows {
  display: grid;
  grid-template-columns: repeat(auto-fit, minmax(min(15rem, 100%), 1fr));
  gap: 1rem 1.25rem;
  align-items: start;
}

.player {
  --labels: 7.5rem;
  margin-top: 1rem;
  padding: .8rem 1.6rem 1rem 1rem;
  border-radius: .9rem;
  background: var(--card);
  box-shadow: 0 1px 2px #2a160830;
}

.controls {
  display: grid;
  grid-template-columns: 2.8rem calc(var(--labels) - 2.8rem) 1fr;
  align-items: center;
}

.controls button { border-radius: 50% }
.now { font-size: 1.35rem; font-variant-numeric: tabular-nums }

/* The thumb's center, and not its edge, has to line up with the chart below. */
input { width: calc(100% + 16px); max-width: none; margin: 0 -8px }

/* On a phone the ovens swipe sideways, so that they and the slider are in sight together. */
@media (max-width: 760px) {
  .windows {
    grid-template-columns: none;
    grid-auto-flow: column;
    grid-auto-columns: 82%;
    gap: .7rem;
    overflow-x: auto;
    scroll-snap-type: x mandatory;
  }

  .windows > :global(*) { scroll-snap-align: center }
  .player { padding-inline: 1.3rem }
  input { grid-column: 1 / -1 }
}
