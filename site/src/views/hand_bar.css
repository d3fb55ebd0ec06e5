.hand {
  position: fixed;
  z-index: 5;
  inset: auto 0 1rem;
  display: flex;
  flex-wrap: wrap;
  align-items: center;
  gap: .5rem 1rem;
  width: fit-content;
  max-width: calc(100vw - 1.2rem);
  max-height: var(--hand-height);
  overflow-y: auto;
  margin-inline: auto;
  padding: .7rem 1rem;
  border: 2px solid var(--primary);
  border-radius: 1rem;
  background: var(--card);
  box-shadow: 0 10px 40px #2a160866;
}

.about { display: grid; flex: 1 1 12rem; min-width: 0; overflow-wrap: anywhere }
strong { display: -webkit-box; -webkit-box-orient: vertical; -webkit-line-clamp: 3; overflow: hidden }
small { color: var(--muted-foreground) }
.buttons { display: flex; flex-wrap: wrap; gap: .4rem }
