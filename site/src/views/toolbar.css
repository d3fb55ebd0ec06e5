.tools { display: flex; align-items: center; gap: .25rem; margin-left: auto }
.add { border: 1px solid var(--input); background: var(--card) }
.add:hover { border-color: var(--primary) }
