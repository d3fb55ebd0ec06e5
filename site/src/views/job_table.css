.run-sheet { max-width: 54rem; margin-inline: auto }
.caution { margin-left: .4rem; color: var(--trouble) }
