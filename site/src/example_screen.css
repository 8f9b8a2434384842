.example { display: flex; flex-wrap: wrap; gap: 2rem; align-items: start }
.example > :first-child { flex: 1 1 22rem }
.example > :last-child { flex: 3 1 28rem; min-width: 0 }

.sliders { display: grid; grid-template-columns: max-content minmax(0, 1fr) 3ch; gap: 0.5rem 0.75rem; align-items: center }
.sliders h3 { grid-column: 1 / -1 }
