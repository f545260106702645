.setup { max-width: calc(100vw - 1rem); width: 78rem }
form { grid-template-columns: minmax(0, 1fr); max-width: none }
.setup :global(td) { height: auto; padding-block: 0.25rem }

/* The list scrolls, so that the heading and the buttons stay in view. */
.list-of-columns { max-height: max(12rem, 100dvh - 18rem) }

input { min-width: min(14rem, 45vw); width: 100% }
.tolerance { min-width: 0; width: 5.5rem }

.match { align-items: center; display: flex; gap: 0.5rem; justify-content: space-between }
.match :global(select) { width: 8rem }

.orders { display: flex; flex-wrap: wrap; gap: 0.25rem }
.orders select { width: 9.25rem }
