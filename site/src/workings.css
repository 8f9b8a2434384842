.steps { display: grid; gap: 1.25rem; padding: 0; list-style: none }
.steps li { display: flex; flex-wrap: wrap; gap: 0.75rem 2rem; align-items: center }
.steps li + li { padding-top: 1.25rem; border-top: 1px solid var(--border) }
.steps li > :first-child { flex: 3 1 20rem }
h3 { margin-bottom: 0.25rem; font-size: 1.1rem }

.scores { display: grid; flex: 1 1 16rem; grid-template-columns: fit-content(7rem) 1fr 2.25rem; gap: 0.25rem 0.75rem; align-items: center }
