.case-cards {
  display: grid;
  grid-template-columns: repeat(auto-fill, minmax(min(20rem, 100%), 1fr));
  gap: 1rem;
  padding: 0;
  list-style: none;
}

.case-card { display: flex; flex-direction: column; gap: 0.25rem; height: 100%; color: inherit; text-decoration: none }
.case-card:hover { border-color: var(--primary) }
.case-card h3 { font-size: 1.2rem }
.case-card p { flex: 1; margin-bottom: 0.75rem }
