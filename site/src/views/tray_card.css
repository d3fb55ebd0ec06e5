/* A tray is parchment in dark mode too. */
.tray {
  position: relative;
  display: flex;
  align-items: center;
  gap: .5rem;
  width: 100%;
  height: 3.1rem;
  padding: 0 .55rem;
  border: 0;
  border-radius: .45rem;
  background: #fff9ee;
  color: #33241a;
  text-align: left;
  line-height: 1.2;
  box-shadow: 0 0 0 1px #5a3a1a2e, 0 2px 0 #9c8a76;
  cursor: grab;
  user-select: none;
  transition: rotate .15s, background-color .15s;
}

.who { display: grid; flex: 1; min-width: 0 }
.who > * { overflow: hidden; text-overflow: ellipsis; white-space: nowrap }
.who small { color: #6d5946; font-size: .78rem }

.troubled { background: #ffe9e2; box-shadow: 0 0 0 2px #e5483b }

.flag {
  position: absolute;
  top: -.35rem;
  left: -.35rem;
  display: grid;
  place-items: center;
  width: 1.3rem;
  height: 1.3rem;
  border-radius: 50%;
  background: #c92f24;
  color: white;
}

.flag :global(svg) { width: .8rem; height: .8rem }

.tray:hover { background: white }

.tray[aria-pressed=true] {
  z-index: 1;
  rotate: -1.5deg;
  background: #fff3c9;
  box-shadow: 0 0 0 3px #f0a020, 0 8px 16px #0006;
}
