.run-sheet { max-width: 54rem; margin-inline: auto }
.caution { margin-left: .4rem; color: var(--trouble) }

.no-oven { margin-bottom: 1rem; overflow-wrap: anywhere }
.no-oven h2 { margin: .4rem 0; color: var(--trouble) }
.no-oven ul { margin: 0 }
