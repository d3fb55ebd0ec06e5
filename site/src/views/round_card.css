.round {
  padding: .5rem;
  border-radius: .9rem;
  background: var(--enamel);
  color: #f6ecdf;
  box-shadow: 0 6px 14px -8px #2a160899;
}

header {
  display: flex;
  align-items: center;
  gap: .1rem .5rem;
  padding: 0 0 .45rem .3rem;
  font-size: .8rem;
}

h3 { margin: 0; white-space: nowrap; font-size: 1rem; color: inherit }
.when { margin-right: auto; color: #d5c6b5; font-variant-numeric: tabular-nums }
.steam { display: inline-flex; align-items: center; font-size: 1.05rem; color: #8fd8fa }

.cavity {
  display: grid;
  gap: .3rem;
  margin: 0;
  padding: .4rem;
  list-style: none;
  border-radius: .55rem;
  background: var(--glow);
}

.cavity li { display: grid; grid-template-columns: minmax(0, 1fr); height: 3.1rem; margin: 0 }

.vacant {
  display: grid;
  place-items: center;
  border-bottom: 2px solid #ffd9a640;
  color: #ffe3bfb0;
  font-size: .78rem;
}

.stay { display: grid; flex: none; gap: .25rem; width: 4.9rem }

.times {
  font-size: .78rem;
  text-align: right;
  white-space: nowrap;
  font-variant-numeric: tabular-nums;
}

.track { position: relative; height: .45rem; border-radius: 2px; background: #0000001a }
.track span { position: absolute; inset-block: 0; border-radius: 2px }
.baking { background: var(--baking) }
.shut { background: var(--shut) }

footer {
  display: flex;
  align-items: center;
  justify-content: space-between;
  height: 2.1rem;
  padding: .4rem 0 0 .3rem;
  font-size: .78rem;
  color: #d5c6b5;
}

select {
  width: auto;
  height: 1.7rem;
  min-height: 0;
  padding-block: 0;
  border-color: #ffffff30;
  background-color: #2a211d;
  color: #f6ecdf;
  font-size: .78rem;
  color-scheme: dark;
}
