.setup { max-width: calc(100vw - 1rem); width: 78rem }
.setup :global(td) { height: auto; padding-block: 0.25rem }

/* The list takes what height is left and scrolls, so that the rest stays in view. */
.setup[open] { display: flex; flex-direction: column; gap: 1.25rem }
form { display: contents }
.list-of-columns { max-height: none; min-height: 7rem }

input { min-width: min(14rem, 45vw); width: 100% }
.tolerance { min-width: 0; width: 5.5rem }

.match { align-items: center; display: flex; gap: 0.5rem; justify-content: space-between }
.match :global(select) { width: 8rem }

.orders { display: flex; flex-wrap: wrap; gap: 0.25rem }
.orders select { width: 9.25rem }
