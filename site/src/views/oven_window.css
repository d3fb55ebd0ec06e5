.stove {
  max-width: 34rem;
  padding: .6rem .7rem .5rem;
  border-radius: 1rem;
  background: var(--enamel);
  color: #f6ecdf;
  box-shadow: 0 8px 18px -10px #2a1608aa;
}

header { display: flex; align-items: center; gap: .6rem; padding: 0 0 .5rem .2rem }

h2 {
  flex: 1;
  margin: 0;
  overflow: hidden;
  color: inherit;
  text-overflow: ellipsis;
  white-space: nowrap;
}

.steam { display: inline-flex; align-items: center; gap: .2rem; color: #a6dcf5; font-size: .8rem }
.readout { min-width: 3.6rem; text-align: right }

.glass {
  position: relative;
  overflow: hidden;
  padding: .1rem .7rem .6rem;
  border: 2px solid #6b5d53;
  border-radius: .7rem;
  background: #140d09;
}

.open .glass { border-color: #ffe3bf }
.spoiled .glass { border-color: #ff5a4a; box-shadow: 0 0 0 2px #ff5a4a }
.glow { position: absolute; inset: 0; background: var(--glow); transition: opacity .2s linear }

.steaming::after {
  content: "";
  position: absolute;
  inset: 0 0 -100%;
  background: radial-gradient(30% 12% at 30% 15%, #fff3, transparent),
    radial-gradient(30% 12% at 75% 35%, #fff3, transparent),
    radial-gradient(30% 12% at 30% 65%, #fff3, transparent),
    radial-gradient(30% 12% at 75% 85%, #fff3, transparent);
}

.rack {
  position: relative;
  display: flex;
  align-items: end;
  justify-content: space-between;
  gap: .5rem;
  height: 2.8rem;
  border-bottom: 3px solid #b9a48e99;
}

.owner {
  display: grid;
  flex: 0 1 auto;
  min-width: 4.4rem;
  padding-bottom: .15rem;
  font-size: .85rem;
  line-height: 1.15;
}

.owner > * { overflow: hidden; text-overflow: ellipsis; white-space: nowrap }
.owner small { color: #ffe3bf; font-size: .72rem }

.pieces {
  display: flex;
  flex: 1 0 55%;
  justify-content: space-around;
  align-items: end;
  gap: 2%;
  min-width: 0;
}

.piece {
  flex: 0 1 3.3rem;
  min-width: 0;
  transform-origin: bottom;
  transition: scale .2s linear;
  scale: calc(.8 + .2 * var(--done)) calc(.68 + .32 * var(--done));
  filter: saturate(calc(.45 + .7 * var(--done))) brightness(calc(1.25 - .28 * var(--done)));
}

.doing {
  margin: .45rem 0 0;
  overflow: hidden;
  color: #d5c6b5;
  font-size: .85rem;
  text-align: center;
  text-overflow: ellipsis;
  white-space: nowrap;
}

.keep-shut { color: #ffd36e; font-weight: 600 }
.spoiled .doing { color: #ff9a8f; font-weight: 600 }

@media (prefers-reduced-motion: no-preference) {
  .steaming::after { animation: rise 6s linear infinite }
}

@keyframes rise { to { translate: 0 -50% } }
