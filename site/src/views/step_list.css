fieldset {
  display: grid;
  grid-template-columns: minmax(0, 1fr);
  gap: .4rem;
  min-width: 0;
  margin: 0;
  padding: 0;
  border: 0;
}

fieldset > button { justify-self: start }
fieldset :global(li) { padding: 0; border: 0; background: none; box-shadow: none }

.step {
  display: grid;
  flex: 1;
  grid-template-columns: minmax(0, 1fr) 3.5rem auto auto auto;
  align-items: center;
  gap: .4rem;
}

input { width: 100%; min-width: 0 }
small { color: var(--muted-foreground) }

/* A narrow form has no room for a step's name beside the rest. */
@media (max-width: 58rem) {
  .step { grid-template-columns: 3.5rem auto minmax(0, 1fr) auto; margin-bottom: .5rem }
  .step > :first-child { grid-column: 1 / -1 }
}
