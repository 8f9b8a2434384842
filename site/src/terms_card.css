h3 { font-size: 1.2rem }

.terms-card { --gap: 0.6rem; break-inside: avoid }
.earlier { display: grid; gap: 0.75rem; padding: 0; list-style: none }
.earlier li { display: grid; gap: 0.25rem }
