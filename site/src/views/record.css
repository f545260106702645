.record { max-width: calc(100vw - 1rem); overflow: auto; width: 46rem }
header { align-items: center; display: flex; justify-content: space-between }
td, th { height: auto; padding: 0.3rem 0.5rem }
.differs { background: var(--highlight-soft); font-weight: 600 }
.link { font-family: var(--font-figures); letter-spacing: 0 }
