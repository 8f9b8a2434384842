.currency { color: var(--muted-foreground); font-weight: 400 }
