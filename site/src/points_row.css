.points-row { display: grid; gap: 0.5rem 1.5rem; align-items: center; padding-block: 1rem }

@media (min-width: 44rem) {
  .points-row { grid-template-columns: 1fr 18rem }
}

.controls { display: grid; grid-template-columns: 1fr 4.75rem; gap: 0.75rem; align-items: center }

/* What's scrolled into view stops short of the total's bar. total_bar.css sets this room. */
.points-row, .points-row :global(*) { scroll-margin-bottom: var(--total-bar-room) }
