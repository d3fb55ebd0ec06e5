.tools { display: flex; align-items: center; gap: .25rem; margin-left: auto }
