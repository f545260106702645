.hearing { display: grid; gap: 1.1rem; grid-template-columns: minmax(0, 1fr); padding: 1.25rem 1.5rem }
header { display: block }
h2 { font-family: var(--font-heading); font-size: 1.6rem; outline: none; overflow-wrap: anywhere }
.claim { font-size: 1rem; margin-top: 0.2rem }

.case { align-items: start; display: grid; gap: 1.25rem 2rem; grid-template-columns: repeat(auto-fit, minmax(min(21rem, 100%), 1fr)) }

.against { display: grid; gap: 0.3rem; grid-template-columns: minmax(0, 1fr) }
.against h3 { color: var(--destructive); font: 600 1rem var(--font-sans) }
.clean { align-items: center; background: var(--success-soft); border-radius: var(--radius); display: flex; gap: 0.6rem; padding: 0.55rem 0.8rem }
.clean :global(svg), .clean b { color: var(--success); flex: none }

.decision { align-items: center; display: flex; flex-wrap: wrap; gap: 0.6rem }
.decision button { min-height: 2.4rem; padding-inline: 1.1rem }
.effect { color: var(--muted-foreground); margin-left: 0.4rem }
.effect b { color: var(--foreground) }

details + details { margin-top: -1.1rem }

@media (max-width: 40rem) { .hearing { padding: 1rem } }
