.warnings, ul { display: grid; grid-template-columns: minmax(0, 1fr); gap: .6rem }
ul { margin: 0; padding: 0; list-style: none; outline: none }

li {
  display: grid;
  gap: .3rem;
  margin: 0;
  padding: .65rem .75rem;
  border-radius: var(--radius);
  overflow-wrap: anywhere;
  background: color-mix(in srgb, var(--trouble) 9%, var(--card));
  border: 1px solid color-mix(in srgb, var(--trouble) 30%, transparent);
}

h3 {
  display: flex;
  align-items: center;
  gap: .4rem;
  margin: 0;
  font: 600 .9rem var(--font-sans);
  color: var(--trouble);
}

p { margin: 0; font-size: .86rem; line-height: 1.4 }
.all-clear, .unplaced { display: flex; gap: .5rem }
.all-clear { color: var(--fine) }
.unplaced { color: var(--heat); font-weight: 600 }
p :global(svg) { flex: none; margin-top: .15rem }

button {
  justify-self: start;
  height: auto;
  padding-block: .25rem;
  background: var(--card);
  border: 1px solid var(--border);
  white-space: normal;
  text-align: left;
}

button:hover { border-color: var(--primary) }
