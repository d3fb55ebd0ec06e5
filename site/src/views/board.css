.board {
  display: grid;
  grid-template-columns: repeat(auto-fit, minmax(min(15.5rem, 100%), 1fr));
  gap: 1.25rem;
  align-items: start;
}

.oven { max-width: 30rem }
small { color: var(--muted-foreground); white-space: nowrap }

/* A gap keeps its height when it turns into a button, so nothing moves under a drag. */
.gap { display: grid; grid-template-columns: minmax(0, 1fr); align-items: center; height: 2.6rem }

.changeover {
  display: flex;
  justify-content: center;
  align-items: center;
  gap: .4rem;
  margin: 0;
  font-size: .82rem;
  color: var(--cool);
}

.heating { color: var(--heat) }
.last-word { margin: 0; text-align: center; font-size: .82rem; color: var(--muted-foreground) }
