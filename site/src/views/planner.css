.planner { display: grid; grid-template-columns: 21rem minmax(0, 1fr); gap: 1.75rem; align-items: start }
aside { display: grid; grid-template-columns: minmax(0, 1fr); gap: 1.4rem }

/* It rides above the pointer, so that the forecast underneath can be read. */
.carried {
  position: fixed; z-index: 9; display: flex; align-items: center; gap: .5rem; padding: .4rem .8rem; translate: -50% -135%; rotate: -3deg;
  border-radius: .6rem; background: #fff3c9; color: #33241a; font-weight: 600; white-space: nowrap; pointer-events: none;
  box-shadow: 0 0 0 2px #f0a020, 0 10px 20px #0006;
}

@media (max-width: 760px) {
  .planner { grid-template-columns: minmax(0, 1fr) }
}
