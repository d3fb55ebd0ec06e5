.slips {
  display: grid;
  grid-template-columns: repeat(auto-fill, minmax(min(18rem, 100%), 1fr));
  gap: 1.1rem;
}

.slip {
  padding: .9rem 1.1rem 1.1rem;
  border-top: 5px solid var(--primary);
  border-radius: 3px;
  background: var(--card);
  box-shadow: 0 1px 2px #2a160830, 0 8px 16px -12px #2a160870;
  overflow-wrap: anywhere;
  break-inside: avoid;
}

.slip > header {
  display: flex;
  align-items: end;
  justify-content: space-between;
  gap: 1rem;
  padding-bottom: .55rem;
  border-bottom: 1px dashed var(--input);
}

h2 { margin: 0; font-size: 1.6rem; line-height: 1.15 }

.start {
  display: grid;
  flex: none;
  max-width: 60%;
  margin: 0;
  text-align: right;
  line-height: 1.15;
}

.start strong { font-size: 1.6rem; color: var(--primary-text); font-variant-numeric: tabular-nums }

h3 {
  display: flex;
  align-items: center;
  gap: .6rem;
  margin: .65rem 0 .55rem;
  font-size: 1.1rem;
  font-style: italic;
  font-weight: 400;
}

ol {
  display: grid;
  grid-template-columns: fit-content(6rem) 1fr;
  gap: .25rem .7rem;
  margin: 0;
  padding: 0;
  list-style: none;
  font-size: .88rem;
  line-height: 1.35;
}

li { display: grid; grid-column: 1 / -1; grid-template-columns: subgrid; margin: 0 }
.time { font-weight: 600; font-variant-numeric: tabular-nums }
small { color: var(--muted-foreground) }
.setting { display: block }

.caution {
  display: flex;
  gap: .4rem;
  margin: .6rem 0 0;
  color: var(--trouble);
  font-size: .8rem;
  line-height: 1.35;
}

.caution :global(svg) { flex: none }

@media print {
  .slips { grid-template-columns: 1fr 1fr; gap: 0 }
  .slip { border: 1px dashed #777; border-radius: 0; box-shadow: none }
}
