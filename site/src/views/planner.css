.planner {
  display: grid;
  grid-template-columns: 21rem minmax(0, 1fr);
  gap: 1.75rem;
  align-items: start;
}

aside { display: grid; grid-template-columns: minmax(0, 1fr); gap: 1.4rem }

/* It rides above the pointer, so that the forecast underneath can be read. */
.carried {
  position: fixed;
  z-index: 9;
  display: flex;
  align-items: center;
  gap: .5rem;
  padding: .4rem .8rem;
  translate: -50% -160%;
  rotate: -3deg;
  border-radius: .6rem;
  background: #fff3c9;
  color: #33241a;
  font-weight: 600;
  white-space: nowrap;
  pointer-events: none;
  box-shadow: 0 0 0 2px #f0a020, 0 10px 20px #0006;
}

.key {
  display: flex;
  flex-wrap: wrap;
  grid-column: 1 / -1;
  gap: .2rem 1.2rem;
  margin: 0;
  color: var(--muted-foreground);
  font-size: .8rem;
}

.key i {
  display: inline-block;
  width: 1.4rem;
  height: .5rem;
  margin-right: .4rem;
  border-radius: 2px;
}

.baking { background: var(--baking) }
.shut { background: var(--shut) }

/* Three ovens side by side matter more than having the bench beside them. */
@media (max-width: 1250px) {
  .planner { grid-template-columns: minmax(0, 1fr); gap: 1rem }

  aside {
    grid-template-columns: repeat(auto-fit, minmax(min(20rem, 100%), 1fr));
    align-items: start;
  }
}
