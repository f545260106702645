.record { max-width: calc(100vw - 1rem); width: 46rem }
.record :global(td) { height: auto; padding-block: 0.3rem }
.record :global(tr:has(.differs)) { --row-background: var(--highlight-soft) }
.differs { font-weight: 600 }
.link { font-family: var(--font-figures); letter-spacing: 0 }
