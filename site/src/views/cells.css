.cells { display: grid; gap: 0.6rem; grid-template-columns: minmax(0, 1fr) }

/* Two texts may differ only in their spaces. */
.value { white-space: pre-wrap }
