form { max-width: none; gap: 0 }

.carried { min-height: 3.25rem }
.carried p { max-width: none }

.weighed { display: grid; gap: 0.5rem 1.5rem; align-items: center; padding-block: 1rem }

@media (min-width: 44rem) {
  .weighed { grid-template-columns: 1fr 18rem }
}

.control { display: grid; grid-template-columns: 1fr 4.75rem; gap: 0.75rem; align-items: center }
.control input[type=number] { font-size: 1.1rem; font-weight: 600; color: var(--side) }

/* The running total stays in view however long the list is. */
.budget {
  position: sticky;
  bottom: max(1rem, var(--look-bars) - 2.75rem); /* This clears the nav bar on a phone. */
  display: flex;
  flex-wrap: wrap;
  gap: 0.75rem;
  align-items: center;
  margin-top: 1rem;
  padding: 0.75rem 1rem;
  border: 1px solid var(--border);
  border-radius: var(--radius);
  background: var(--card);
  box-shadow: 0 4px 20px #0002;
}

/* What's scrolled into view stops short of that bar, which has more lines in a narrow form. */
.weighed, .weighed :global(*) { scroll-margin-bottom: var(--budget-room) }
form { --budget-room: 5.5rem; container-type: inline-size }
@container (max-width: 37rem) { .weighed { --budget-room: 8.5rem } }
@container (max-width: 22rem) { .weighed { --budget-room: 11.5rem } }

/* In a window this small, the bar would leave no room for a control. */
@media (max-height: 16rem), (max-height: 28rem) and (max-width: 48rem) {
  .budget { position: static }
  form .list .weighed { --budget-room: 0rem }
}

.budget.over { --side: var(--destructive) }
.gauge { display: grid; flex: 1 1 14rem; gap: 0.35rem }
output { font-weight: 600; color: var(--side) }
form :global(.form-error) { max-width: none; margin-top: 0.75rem; scroll-margin-bottom: 5rem }
