.top { align-items: center; border-bottom: 1px solid var(--border); display: flex; gap: 0.25rem; min-height: 3.25rem; padding: 0 1.5rem }
.brand { align-items: center; display: flex; font: 600 1.1rem var(--font-heading); gap: 0.5rem; margin-right: auto; white-space: nowrap }
.brand :global(svg) { background: var(--primary); border-radius: 6px; color: var(--primary-foreground); height: 1.6rem; padding: 0.25rem; width: 1.6rem }

.waiting { align-items: center; color: var(--muted-foreground); display: flex; gap: 0.6rem; justify-content: center; padding: 30vh 1rem }

@media (max-width: 40rem) {
  .top { gap: 0; padding: 0 0.5rem 0 1rem }
  .brand { min-width: 0 }
  .brand span { overflow: hidden; text-overflow: ellipsis }
}
