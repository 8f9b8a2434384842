.situation { display: grid; gap: 0.25rem; padding: 1rem 1.25rem; border-radius: var(--radius); background: var(--muted) }
.agreed { background: light-dark(#e4f4e4, #16301c) }
