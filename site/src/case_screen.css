.case-columns { display: grid; grid-template-columns: minmax(0, 1fr); gap: 2.5rem; align-items: start }

@media screen and (min-width: 60rem) {
  .case-columns { grid-template-columns: minmax(0, 1fr) 16rem }
}

.case-body { --gap: 1.5rem }
hgroup { max-width: 44rem }
aside h2 { font-size: 1.05rem }

.people { display: grid; gap: 0.75rem; padding: 0; list-style: none }
.people li { padding-inline-start: 0.75rem; border-inline-start: 3px solid var(--side, var(--border)) }
