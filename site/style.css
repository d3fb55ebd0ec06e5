@import "stet/look";

@palette { color: #b4501e; gray: warm }

:root {
  --font-heading: "Iowan Old Style", "Palatino Linotype", Palatino, Georgia, "Liberation Serif", serif;
  --radius: .55rem;

  --paper: light-dark(#faf3e7, #1b1613);
  --enamel: light-dark(#352b27, #3a302b);
  --glow: radial-gradient(120% 95% at 50% 110%, #c2591a, #5b2810 55%, #1e110b);
  --heat: light-dark(#a8430f, #ffa564);
  --cool: light-dark(#20658a, #8ccbee);
  --trouble: light-dark(#b3261e, #ff9a8f);
  --fine: light-dark(#2c6e3b, #8fd69d);

  /* These two mean the same in every bar on the page. */
  --baking: #eda545;
  --shut: repeating-linear-gradient(135deg, #6e2c0c 0 3px, #a8501c 3px 6px);
}

html, body { background: var(--paper) }
h2, h3 { font-family: var(--font-heading) }
h2 { font-size: 1.3rem }

.panel-title {
  display: flex;
  align-items: center;
  gap: .6rem;
  min-height: 2.25rem;
  border-bottom: 2px solid var(--foreground);
}

.panel-title h2 { margin: 0; overflow-wrap: anywhere }

/* A toast would lie over a form's fields and buttons, so a form shows its own messages. */
:root:has(:modal) .toast { display: none }

/* An oven's temperature display. */
.readout {
  padding: .05rem .45rem;
  border-radius: .3rem;
  background: #140d09;
  color: #ffb347;
  font: 600 1.05rem/1.4 ui-monospace, Menlo, Consolas, "Liberation Mono", monospace;
  text-shadow: 0 0 8px #ff8a1f99;
}

legend {
  margin-bottom: .4rem;
  padding: 0;
  font: 700 1.05rem var(--font-heading);
  color: var(--primary-text);
}

/* The line of explanation and buttons at the top of a screen. */
.screen-bar {
  display: flex;
  flex-wrap: wrap;
  align-items: center;
  justify-content: space-between;
  gap: .5rem 1rem;
  margin-bottom: 1rem;
}

.screen-bar p { margin: 0; color: var(--muted-foreground) }

@media print {
  html, body { background: white }
  .screen-bar { display: none }
}

/* A sheet of paper that a table lies on. */
.paper {
  padding: .5rem 1.25rem 1rem;
  border-radius: .9rem;
  background: var(--background);
  box-shadow: 0 1px 2px #2a160830;
}
