form { background: var(--muted); border-radius: var(--radius); display: grid; gap: 0.5rem; padding: 0.6rem }
.clauses { display: flex; flex-wrap: wrap; gap: 0.35rem }
.clauses button { height: auto; white-space: normal }
.clause { display: grid; gap: 0.35rem; grid-template-columns: minmax(0, 1.3fr) auto minmax(0, 1fr) auto }
.clause > * { min-width: 0; width: 100% }
