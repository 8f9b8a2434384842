.situation { display: grid; gap: 0.25rem; padding: 1rem 1.25rem; border-radius: var(--radius); background: var(--muted); scroll-margin-top: 16rem }
.agreed { background: light-dark(#e4f4e4, #16301c) }

.phases { display: grid; grid-template-columns: repeat(4, 1fr); gap: 0.4rem; padding: 0; list-style: none }
.phases li { padding-top: 0.35rem; border-top: 4px solid var(--border); font-size: 0.85rem; color: var(--muted-foreground) }
.phases .reached { border-color: var(--primary-text) }
.phases [aria-current] { font-weight: 600; color: var(--foreground) }
