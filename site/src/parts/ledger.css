.working { display: grid; grid-template-columns: minmax(0, 2fr) minmax(0, 3fr); gap: 1.5rem 3rem }

.ledger { display: block; margin: 0 }
.ledger div { display: flex; justify-content: space-between; align-items: baseline; gap: 1rem; padding: 0.4rem 0 }
dt { color: var(--muted-foreground) }
dd { margin: 0; font-variant-numeric: tabular-nums; white-space: nowrap }
small { display: block; font-weight: 400; color: var(--muted-foreground) }

.total { border-top: 1px solid var(--border) }
.total dt { color: var(--foreground); font-weight: 600 }
.total dd { font-size: 1.25rem; font-weight: 600 }

@media (width < 68rem) {
  .working { grid-template-columns: minmax(0, 1fr) }
}
