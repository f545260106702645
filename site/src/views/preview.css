.preview { display: grid; gap: 0.4rem; grid-template-columns: minmax(0, 1fr); margin-top: 0.75rem }
.unfinished { margin-top: 0.4rem; overflow-wrap: anywhere }

/* Every space in a field counts, and a long field wraps so that a phone needn't scroll sideways. */
.preview :global(:is(th, td)) { font-size: 0.8rem; height: auto; min-width: 0; padding: 0.3rem 0.4rem }
.preview :global(td) { overflow-wrap: anywhere; white-space: break-spaces }
.preview :global(table) { min-width: 0; width: 100% }
.preview > :global(div) { margin-inline: 0; padding-inline: 0 }

@media (max-width: 40rem) { .preview :global(:is(th, td)) { font-size: 0.75rem; padding-inline: 0.25rem } }
