.paste { display: grid; gap: 0.4rem; grid-template-columns: minmax(0, 1fr) }
.caption label { font-weight: 600 }

textarea {
  background-color: var(--card);
  field-sizing: fixed;
  font: 0.82rem/1.5rem var(--font-figures);
  height: 15rem;
  max-height: none;
  padding: 0 0.75rem;
  white-space: pre;
  width: 100%;
}

/* The old system prints on green-bar paper. */
textarea.legacy { background-attachment: local; background-image: repeating-linear-gradient(var(--greenbar) 0 1.5rem, transparent 1.5rem 3rem) }
