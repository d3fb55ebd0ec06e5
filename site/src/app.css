.app { max-width: 96rem; margin: 0 auto; padding: 0 1.5rem 7rem }
.masthead { display: flex; flex-wrap: wrap; align-items: center; gap: .5rem .9rem; padding: .9rem 0 }
.masthead .logo { width: 3.4rem }
hgroup { min-width: 0 }
h1 { margin: 0; font-size: 1.7rem; line-height: 1.1 }
hgroup p { margin: 0; color: var(--muted-foreground); font-size: .85rem; overflow-wrap: anywhere }
.tools { display: flex; align-items: center; gap: .25rem; margin-left: auto }
.alert { margin-bottom: 1rem }

.planner { display: grid; grid-template-columns: 21rem minmax(0, 1fr); gap: 1.75rem; align-items: start }
aside { display: grid; grid-template-columns: minmax(0, 1fr); gap: 1.4rem }

@media (max-width: 760px) {
  .app { padding-inline: .8rem }
  .planner { grid-template-columns: minmax(0, 1fr) }
}
