.review { align-items: start; display: grid; gap: 1.25rem; grid-template-columns: 19rem minmax(0, 1fr) }

.queue { display: grid; gap: 2px; list-style: none; padding: 0 }
.queue li { margin: 0 }
.queue button {
  border-left: 3px solid transparent;
  border-radius: 0 var(--radius) var(--radius) 0;
  display: grid;
  gap: 0 0.75rem;
  grid-template-columns: 1fr auto;
  padding: 0.45rem 0.75rem;
  text-align: left;
  width: 100%;
}
.queue button:hover { background: var(--accent) }
.queue button[aria-current="true"] { background: var(--card); border-color: var(--highlight); box-shadow: 0 0 0 1px var(--border) }
.title { font-weight: 600; overflow-wrap: anywhere }
.gain { font-variant-numeric: tabular-nums; font-weight: 600 }
.strength { font-size: 0.8rem; grid-column: 1 / -1 }
.airtight { color: var(--muted-foreground) }
.strong { color: var(--warning) }
.doubtful { color: var(--destructive) }

.done { display: grid; gap: 0.6rem; justify-items: center; outline: none; padding: 3.5rem 1.5rem; text-align: center }
.done h2 { font-family: var(--font-heading); font-size: 1.6rem }
.done p { color: var(--muted-foreground); max-width: 34rem }

@media (max-width: 60rem) {
  .review { grid-template-columns: minmax(0, 1fr) }
  .queue { display: flex; overflow-x: auto; padding: 2px }
  .queue li { flex: none }
}
