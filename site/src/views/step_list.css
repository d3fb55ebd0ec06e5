fieldset {
  display: grid;
  grid-template-columns: minmax(0, 1fr);
  gap: .4rem;
  min-width: 0;
  margin: 0;
  padding: 0;
  border: 0;
}

fieldset > button { justify-self: start }
fieldset :global(li) { padding: 0; border: 0; background: none; box-shadow: none }

.step {
  display: grid;
  flex: 1;
  grid-template-columns: minmax(0, 1fr) 4rem auto auto;
  align-items: center;
  gap: .4rem;
}

input { width: 100%; min-width: 0 }
small { color: var(--muted-foreground) }
