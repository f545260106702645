@import "stet/look";

@palette { color: #17694f; gray: warm }

:root {
  --radius: 8px;
  --font-heading: "Iowan Old Style", "Palatino Linotype", Palatino, Charter, Georgia, "Liberation Serif", serif;
  --font-figures: ui-monospace, "SF Mono", "Cascadia Mono", Menlo, Consolas, "Liberation Mono", monospace;
  --paper: light-dark(#f7f4ec, #141512);
  --greenbar: light-dark(#e4f0e2, #1d2a21);
  --grain: light-dark(#33362f, #dcdcd2);
  --highlight: light-dark(#e8850c, #ffb347);
  --highlight-soft: light-dark(#fde6bd, #5a3d0d);
}

html, body { background: var(--paper) }

h1, h2, h3, h4, p, ul, ol, dl, dd { margin: 0 }

.figures { font-family: var(--font-figures); font-variant-numeric: tabular-nums }

.caption { align-items: center; display: flex; gap: 0.5rem; justify-content: space-between; min-height: 1.75rem }

.eyebrow {
  color: var(--muted-foreground);
  font: 600 0.72rem/1.4 var(--font-sans);
  letter-spacing: 0.07em;
  text-transform: uppercase;
}

mark { background: var(--highlight-soft); border-radius: 2px; color: inherit; font-weight: 700; padding: 0 }

/* Each defect has a color, in the pile and wherever it's named. None is the highlight's orange. */
.defect-0 { --tone: light-dark(oklch(0.56 0.15 160), oklch(0.76 0.13 160)) }
.defect-1 { --tone: light-dark(oklch(0.56 0.15 255), oklch(0.76 0.13 255)) }
.defect-2 { --tone: light-dark(oklch(0.56 0.15 310), oklch(0.76 0.13 310)) }
.defect-3 { --tone: light-dark(oklch(0.56 0.15 200), oklch(0.76 0.13 200)) }
.defect-4 { --tone: light-dark(oklch(0.56 0.15 10), oklch(0.76 0.13 10)) }
.defect-5 { --tone: light-dark(oklch(0.56 0.15 120), oklch(0.76 0.13 120)) }
.defect-6 { --tone: light-dark(oklch(0.56 0.15 280), oklch(0.76 0.13 280)) }
.defect-7 { --tone: light-dark(oklch(0.56 0.15 230), oklch(0.76 0.13 230)) }

.blank-slate { border: 1px dashed var(--input); border-radius: var(--radius); color: var(--muted-foreground); padding: 2.5rem 1rem; text-align: center }
