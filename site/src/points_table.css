.points { display: flex; gap: 0.5rem; align-items: center; justify-content: end }
.points .bar { justify-content: end; width: 6rem }
.points span { min-width: 3ch }
