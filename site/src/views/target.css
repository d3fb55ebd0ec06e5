.target {
  display: flex;
  align-items: center;
  justify-content: center;
  gap: .4rem;
  min-width: 0;
  width: 100%;
  height: 100%;
  min-height: 0;
  padding: 0 .5rem;
  border: 2px dashed currentColor;
  border-radius: .45rem;
  background: #120b07b3;
  color: #d9c8b6;
  font-size: .82rem;
  font-weight: 600;
  cursor: pointer;
}

.target span { overflow: hidden; text-overflow: ellipsis; white-space: nowrap }
.target :global(svg) { flex: none }
[data-tone=clear] { color: #9df0ad }
[data-tone=risky] { color: #ffd36e }
[data-tone=refused] { border-color: transparent; font-weight: 400; cursor: not-allowed }

.in-gap { height: calc(100% - .7rem); background: var(--card); color: var(--muted-foreground) }

.in-gap[data-tone=clear] {
  color: var(--fine);
  background: color-mix(in srgb, var(--fine) 12%, var(--card));
}

.in-gap[data-tone=risky] {
  color: light-dark(#8a5a00, #ffd36e);
  font-weight: 400;
  border-width: 1px;
}

.in-gap[data-tone=refused] { background: none }

.target:not([data-tone=refused]):is(:hover, .aimed) {
  border-style: solid;
  box-shadow: 0 0 0 3px color-mix(in srgb, currentColor 30%, transparent);
}
