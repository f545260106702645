.unexplained { align-items: start; display: grid; gap: 1.25rem; grid-template-columns: 24rem minmax(0, 1fr) }
.remainders { display: grid; gap: 0.6rem; grid-template-columns: minmax(0, 1fr) }
.remainder { display: grid; gap: 0.3rem; padding: 0.7rem 1rem 0.85rem }
.remainder.chosen { box-shadow: 0 0 0 2px var(--highlight) }
.remainder h2 { font: 600 1.15rem var(--font-heading); overflow-wrap: anywhere }
.clue { border-left: 2px solid var(--highlight); padding-left: 0.55rem }

@media (max-width: 60rem) { .unexplained { grid-template-columns: minmax(0, 1fr) } }
