.chart { position: relative; padding-top: 1.3rem }
.overlay { position: absolute; inset: 0 0 0 var(--labels); pointer-events: none }
.overlay > span { position: absolute; inset-block: 1.2rem 0 }
.mark { border-left: 1px solid var(--border) }

.mark small {
  position: absolute;
  bottom: 100%;
  translate: -50%;
  color: var(--muted-foreground);
  font-size: .75rem;
}

.playhead { z-index: 1; margin-left: -1px; border-left: 2px solid var(--foreground) }

.oven-lanes {
  display: grid;
  grid-template-columns: var(--labels) minmax(0, 1fr);
  padding: .35rem 0;
  border-top: 1px solid var(--border);
}

h3 {
  align-self: center;
  margin: 0;
  padding-right: .5rem;
  font-size: 1.05rem;
  overflow-wrap: anywhere;
}

.lanes, .lane, .heat { position: relative }
.heat { height: 1.8rem; margin-bottom: .2rem }
svg { display: block; width: 100%; height: 100%; overflow: visible }

polygon {
  fill: color-mix(in srgb, var(--heat) 13%, transparent);
  stroke: color-mix(in srgb, var(--heat) 55%, transparent);
  vector-effect: non-scaling-stroke;
}

.heat small {
  position: absolute;
  bottom: 0;
  padding-left: .2rem;
  color: var(--heat);
  font-size: .72rem;
  font-weight: 600;
  line-height: 1.3;
}

.lane { height: 1.6rem }
.lane > span { position: absolute; top: 0; height: 1.2rem; border-radius: 3px }
.lane > .window { top: 1.27rem; height: 3px; min-width: 3px }
.lanes > .clash { position: absolute; z-index: 2; inset-block: 1.5rem 0; margin-left: -1.5px }
.bar { background: var(--baking) }
.shut { background: var(--shut) }
.window { background: #3fa35a }
.late, .clash { background: #e5372a }
.clash { width: 3px; border-radius: 2px; box-shadow: 0 0 0 1px var(--card) }

.name {
  z-index: 2;
  display: flex;
  justify-content: safe end;
  align-items: center;
  padding-inline: 2px;
  overflow: hidden;
}

.name b {
  padding: 0 .25rem;
  border-radius: 2px;
  background: #fff9eee6;
  color: #33241a;
  font-size: .72rem;
  line-height: 1.3;
  white-space: nowrap;
}

.legend {
  display: flex;
  flex-wrap: wrap;
  gap: .3rem 1.2rem;
  margin: .6rem 0 0 var(--labels);
  padding: 0;
  list-style: none;
  color: var(--muted-foreground);
  font-size: .8rem;
}

.legend li { display: flex; align-items: center; gap: .4rem; margin: 0 }
i { width: 1.4rem; height: .8rem; border-radius: 2px }
i.window { height: 3px }

@media (max-width: 760px) {
  .overlay { left: 0 }
  .oven-lanes { grid-template-columns: minmax(0, 1fr) }
  .mark:nth-child(even) small { display: none }
  .name b { padding: 0 1px; font-size: .6rem }
  .legend { margin-left: 0 }
}
