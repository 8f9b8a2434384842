.case-columns { display: grid; grid-template-columns: minmax(0, 1fr); gap: 2.5rem; align-items: start }

@media screen and (min-width: 60rem) {
  .case-columns { grid-template-columns: minmax(0, 1fr) 16rem }
}

.case-body { --gap: 1.5rem }
hgroup { flex: 1 1 24rem }
