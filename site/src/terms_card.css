h3 { font-size: 1.2rem }

.terms-card { --gap: 0.6rem; break-inside: avoid }
.current-terms, .earlier li { display: grid; gap: 0.25rem }
.current-terms .sentence { font-weight: 600 }
.earlier { display: grid; gap: 0.75rem; padding: 0; list-style: none }
