.points { display: inline-flex; gap: 0.5rem; align-items: center }
.points .bar { justify-content: end; width: 6rem }
.points span { min-width: 3ch }

@media (max-width: 44rem) {
  .points .bar { display: none }
}
