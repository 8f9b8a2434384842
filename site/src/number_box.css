input { font-size: 1.1rem; font-weight: 600; color: var(--side) }
