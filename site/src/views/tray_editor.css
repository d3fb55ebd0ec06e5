/* A field that takes the focus is brought clear of the footer, with the line under it. */
.editor { width: 60rem; max-width: calc(100vw - 1rem); padding-bottom: 0; scroll-padding-bottom: 9rem }

form { display: grid; grid-template-columns: minmax(0, 1fr); gap: 1rem; max-width: none }
h2 { margin: 0; font-size: 1.5rem }

.recipes {
  display: grid;
  grid-auto-flow: column;
  grid-auto-columns: minmax(4.6rem, 1fr);
  gap: .3rem;
  overflow-x: auto;
  padding: 2px;
}

.recipe {
  display: grid;
  justify-items: center;
  align-content: start;
  gap: .3rem;
  padding: .5rem .1rem .35rem;
  border-radius: var(--radius);
  background: var(--paper);
  font-size: .74rem;
  line-height: 1.15;
  text-align: center;
  white-space: normal;
}

.recipe:hover, .recipe[aria-pressed=true] { box-shadow: 0 0 0 2px var(--primary) }

.halves {
  display: grid;
  grid-template-columns: repeat(auto-fit, minmax(min(19rem, 100%), 1fr));
  gap: 1rem 2rem;
}

.half { display: grid; gap: 1rem; align-content: start }

fieldset {
  display: grid;
  grid-template-columns: repeat(2, minmax(0, 1fr));
  gap: .6rem .75rem;
  align-items: end;
  min-width: 0;
  margin: 0;
  padding: 0;
  border: 0;
}

label { margin: 0 }
input:not([type=checkbox]), select { width: 100%; min-width: 0 }
.whole { grid-column: 1 / -1 }
.not-turned { margin-top: -.5rem }

/* Its line is kept while it's empty, so that the buttons don't move under the pointer. */
.added { min-height: 1lh; margin-block: -.3rem; overflow-wrap: anywhere }
.added span { animation: appear .4s }
@keyframes appear { from { opacity: .2 } }

/* The buttons and any mistake stay in sight while a long form scrolls. */
footer {
  position: sticky;
  bottom: 0;
  display: flex;
  flex-wrap: wrap;
  align-items: center;
  justify-content: end;
  gap: .5rem;
  margin: 0;
  padding: .8rem 0 1rem;
  border-top: 1px solid var(--border);
  background: var(--popover);
}

.outcome {
  display: flex;
  flex: 1 1 14rem;
  align-items: center;
  gap: .4rem;
  margin: 0;
  font-weight: 600;
}
