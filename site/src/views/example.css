.example { display: grid; gap: 0.3rem }

.line { align-items: center; background: var(--muted); border-radius: var(--radius); display: grid; gap: 0.75rem; grid-template-columns: 2rem 1fr auto; min-height: 3.2rem; padding: 0.4rem 0.8rem }
.line:nth-of-type(2) { background: var(--greenbar) }
.working { display: grid; font-size: 0.85rem; line-height: 1.35; overflow-wrap: anywhere }
.working small { color: var(--muted-foreground); font-size: 0.8rem }
.result { font-size: 1.1rem; overflow-wrap: anywhere }
