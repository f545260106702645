.totals { display: grid; gap: 1rem; grid-template-columns: minmax(0, 1fr) }
.sums { padding-block: 0.5rem }
.hidden-errors { align-items: start; display: grid; gap: 1rem; grid-template-columns: repeat(auto-fit, minmax(min(32rem, 100%), 1fr)) }
.hidden-errors section { display: grid; gap: 0.3rem; grid-template-columns: minmax(0, 1fr) }
h2 { font: 600 1.15rem var(--font-heading) }

.seesaw { background: linear-gradient(var(--input) 0 0) center / 1px 100% no-repeat; display: block; height: 1.1rem; min-width: 7rem; position: relative }
.seesaw span { inset-block: 0.2rem; position: absolute }
.lower { background: var(--chart-2); border-radius: 3px 0 0 3px; right: 50% }
.higher { background: var(--highlight); border-radius: 0 3px 3px 0; left: 50% }
