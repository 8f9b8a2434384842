.issue { flex: 1; min-width: 0; container-type: inline-size }
h3 { font-size: 1.1rem }

.wants { display: grid; grid-template-columns: fit-content(8rem) 1fr; gap: 0.15rem 0.75rem; align-items: baseline; margin: 0.4rem 0 0; font-size: 0.875rem }
.wants:empty { display: none }
dd { margin: 0 }

@container (max-width: 20rem) {
  .wants { grid-template-columns: 1fr; gap: 0 }
  dd + dt { margin-top: 0.35rem }
}
