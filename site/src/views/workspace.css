.workspace { display: grid; gap: 1rem; grid-template-columns: minmax(0, 1fr); margin: 0 auto; max-width: 86rem; padding: 1rem 1.5rem 4rem }
.panel { margin: 0; padding: 0 }

@media (max-width: 40rem) { .workspace { padding-inline: 1rem } }
