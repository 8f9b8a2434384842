/* The running total stays in view however long the list is. It sits above a phone's nav bar, which
   is what's left of the look's bars without the top one. */
.total-bar {
  position: sticky;
  bottom: max(1rem, var(--look-bars) - var(--top-bar-height) + var(--bar-gap));
  display: flex;
  flex-wrap: wrap;
  gap: 0.75rem;
  align-items: center;
  margin-top: 1rem;
  padding: 0.75rem 1rem;
  border: 1px solid var(--border);
  border-radius: var(--radius);
  background: var(--card);
  box-shadow: 0 4px 20px #0002;
}

/* The room that the form's rows leave for the bar, which has to change if its height or its `bottom`
   does. It has more lines in a narrow form. src/screens/focus.tests fails if there's too little. */
:global(.points-row) { --total-bar-room: 5.5rem }
@container (max-width: 37rem) { :global(.points-row) { --total-bar-room: 8.5rem } }
@container (max-width: 22rem) { :global(.points-row) { --total-bar-room: 11.5rem } }

/* In a window this small, the bar would leave no room for a control. */
@media (max-height: 16rem), (max-height: 28rem) and (max-width: 48rem) {
  .total-bar { position: static }
  :global(.points-row) { --total-bar-room: 0rem }
}

.total-bar.over { --side: var(--destructive) }
.gauge { display: grid; flex: 1 1 14rem; gap: 0.35rem }
output { font-weight: 600; color: var(--side) }
