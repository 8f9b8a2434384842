aside { break-inside: avoid }
h2 { font-size: 1.05rem }

.people, .history { display: grid; gap: 0.75rem; padding: 0; list-style: none }
.people { margin-bottom: 1rem }
.people li { padding-inline-start: 0.75rem; border-inline-start: 3px solid var(--side, var(--border)) }
.history { font-size: 0.9rem }

@media print {
  .people, .history { grid-template-columns: repeat(3, 1fr) }
}
