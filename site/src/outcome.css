h3 { font-size: 1.2rem }

.portion { display: flex; flex-direction: column; gap: 0.75rem; padding: 1.25rem }
.portion ul { display: grid; flex: 1; gap: 0.75rem; align-content: start; padding: 0; list-style: none }
.portion li { display: grid; grid-template-columns: 1fr auto; column-gap: 1rem }

.total {
  display: flex;
  gap: 1rem;
  align-items: baseline;
  justify-content: space-between;
  padding-top: 0.5rem;
  border-top: 1px solid var(--side);
}

.total strong { font: 600 2rem var(--font-heading); color: var(--side); white-space: nowrap }

.shared { --gap: 0.6rem; break-inside: avoid }
.shared .bar { gap: 3px; height: 1rem }
.shares { display: flex; gap: 1rem; justify-content: space-between }
.shares p { display: grid; flex: 1; align-content: start }
.shares p:last-child { text-align: end }
