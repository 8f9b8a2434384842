.welcome { display: flex; flex-wrap: wrap; gap: 2rem 4rem; align-items: center; padding-block: 1rem }
.welcome > :first-child { flex: 1 1 22rem }
h1 { font-size: clamp(1.8rem, 5vw, 3.4rem); line-height: 1.1 }
.lead { max-width: 52ch; font-size: 1.15rem; color: var(--muted-foreground) }

.method { display: grid; grid-template-columns: repeat(auto-fit, minmax(14rem, 1fr)); gap: 1.5rem; padding: 0; list-style: none }
.method li { padding-top: 0.5rem; border-top: 1px solid var(--border) }
.method li::before { content: counter(list-item); font: 600 1.6rem var(--font-heading); color: var(--primary-text) }
.method h2 { margin-block: 0.25rem; font-size: 1.05rem }
.method p { color: var(--muted-foreground) }
