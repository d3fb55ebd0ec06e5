/* The bar for the tray in hand is never taller than this, so the page can scroll clear of it. */
.app {
  --hand-height: 9rem;

  max-width: 96rem;
  margin: 0 auto;
  padding: 0 1.5rem calc(var(--hand-height) + 1.5rem);
}

.masthead {
  display: flex;
  flex-wrap: wrap;
  align-items: center;
  gap: .5rem .9rem;
  padding: .9rem 0;
}

.masthead .logo { width: 3.4rem }
hgroup { min-width: 0 }
h1 { margin: 0; font-size: 1.7rem; line-height: 1.1 }
hgroup p { margin: 0; color: var(--muted-foreground); font-size: .85rem; overflow-wrap: anywhere }

.screens {
  gap: .15rem;
  margin-left: auto;
  padding: .25rem;
  border: 0;
  border-radius: 2rem;
  background: color-mix(in srgb, var(--foreground) 7%, transparent);
  box-shadow: none;
}

.screens :global([role=tab]) {
  justify-content: center;
  min-height: 2.1rem;
  padding: 0 1.1rem;
  border: 0;
  border-radius: 2rem;
  box-shadow: none;
}

.screens :global([aria-selected=true]) { background: var(--foreground); color: var(--paper) }
.alert { margin-bottom: 1rem }

@media (max-width: 760px) {
  .app { --hand-height: min(17rem, 60vh); padding-inline: .8rem }
  .screens { order: 1; width: 100% }
  .screens :global([role=tab]) { flex: auto; padding: 0 .5rem }
  .masthead { column-gap: .6rem }
  .masthead .logo { display: none }
  hgroup { flex: 1 1 8rem }
  h1 { font-size: 1.4rem }
}

@media print {
  .app { padding: 0 }
  .masthead { display: none }
}
