.setup { max-width: calc(100vw - 1rem); width: 50rem }
form { grid-template-columns: minmax(0, 1fr); max-width: none }
.setup :global(td) { height: auto; padding-block: 0.25rem }
input { min-width: min(22rem, 50vw); width: 100% }
