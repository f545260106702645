.defects { display: grid; gap: 0.6rem; grid-template-columns: minmax(0, 1fr); outline: none }

.defect { align-items: center; display: grid; gap: 0.5rem 1.25rem; grid-template-columns: auto minmax(0, 1fr) 28rem auto; padding: 0.8rem 1rem }
.number {
  align-self: start;
  background: color-mix(in oklab, var(--tone) 22%, transparent);
  border: 2px solid var(--tone);
  border-radius: 50%;
  font-size: 0.85rem;
  font-weight: 700;
  height: 2.4rem;
  line-height: calc(2.4rem - 4px);
  text-align: center;
  width: 2.4rem;
}
.about h2 { font: 600 1.15rem var(--font-heading); margin-bottom: 0.15rem; overflow-wrap: anywhere }
.about p { color: var(--muted-foreground) }
.about b { color: var(--foreground); font-weight: 600 }
.about .alert { color: var(--foreground); margin-top: 0.4rem; overflow-wrap: anywhere }

.facts { display: grid; gap: 0.25rem 1rem; grid-template-columns: 4.6rem 6.2rem 1fr 1fr; text-align: right }
.facts dt { color: var(--muted-foreground); font-size: 0.75rem; font-weight: 400 }
.facts dd { font-variant-numeric: tabular-nums; font-weight: 600; overflow-wrap: anywhere }
.buttons { display: grid; justify-items: start }
.records { display: grid; gap: 0.6rem; grid-column: 1 / -1; grid-template-columns: minmax(0, 1fr) }

.defects > .eyebrow { margin-top: 1rem }
.rejected { list-style: none; padding: 0 }
.rejected li { align-items: center; border-top: 1px solid var(--border); color: var(--muted-foreground); display: flex; gap: 1rem; justify-content: space-between; margin: 0; padding: 0.4rem 1rem 0.4rem 0 }
.rejected button { flex: none }

@media (max-width: 60rem) {
  .defect { gap: 0.5rem 0.75rem; grid-template-columns: auto minmax(0, 1fr) }
  .facts { grid-column: 1 / -1; grid-template-columns: repeat(4, auto); text-align: left }
  .buttons { display: flex; grid-column: 1 / -1 }
}
