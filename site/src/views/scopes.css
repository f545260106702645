.where, .scopes { display: grid; gap: 0.55rem }

.scope { align-items: center; cursor: pointer; display: grid; font-weight: 400; gap: 0.15rem 0.55rem; grid-template-columns: auto 1fr auto; width: 100% }
.scope:has(:checked) .wording { font-weight: 600 }
.wording { overflow-wrap: anywhere }
.tally { color: var(--muted-foreground); font-size: 0.8rem; font-variant-numeric: tabular-nums; white-space: nowrap }
.against { color: var(--destructive) }

.bar { background: var(--secondary); border-radius: 2px; display: flex; grid-column: 2 / -1; height: 4px; overflow: hidden }
.hits { background: var(--success-mark) }
.others { background: var(--destructive) }
