.start { display: grid; gap: 2rem; margin: 0 auto; max-width: 74rem; padding: 2.25rem 1.5rem 3rem }

.pitch { align-items: center; display: flex; flex-wrap: wrap; gap: 1.5rem 3.5rem }
.pitch > div { display: grid; flex: 1 1 26rem; gap: 1rem; justify-items: start }
h1 { font-size: clamp(1.8rem, 4vw, 2.7rem); font-weight: 600; letter-spacing: -0.015em; line-height: 1.12 }
h1 em { color: var(--primary-text); display: block }
.pitch p { color: var(--muted-foreground); font-size: 1.05rem; line-height: 1.55; max-width: 38rem }

.specimens {
  background: var(--card);
  border: 1px solid var(--border);
  border-radius: var(--radius);
  display: grid;
  flex: 0 1 27rem;
  grid-template-columns: auto auto 1fr;
  list-style: none;
  margin: 0;
  overflow: hidden;
  padding: 0;
}
.specimens li { align-items: center; column-gap: 1.25rem; display: grid; font-size: 0.88rem; grid-column: 1 / -1; grid-template-columns: subgrid; margin: 0; padding: 0.65rem 1rem }
.specimens li:nth-child(odd) { background: var(--greenbar) }
.specimens code { background: none; font: 0.92rem var(--font-figures); padding: 0; text-align: right; white-space: nowrap }

form { display: grid; gap: 1rem; max-width: none }
.outputs { align-items: start; display: grid; gap: 1.25rem; grid-template-columns: repeat(auto-fit, minmax(min(20rem, 100%), 1fr)) }
.output { display: grid; gap: 0.4rem; grid-template-columns: minmax(0, 1fr) }
details { border: 0; margin: 0; padding: 0 }
summary { font-size: 0.88rem; margin: 0; padding-block: 0.4rem }
.alert { overflow-wrap: anywhere }

.go { align-items: center; display: flex; flex-wrap: wrap; gap: 0.75rem 1rem }
.pitch button { background: var(--card); border: 1px solid var(--primary); color: var(--primary-text); font-weight: 600; min-height: 2.5rem; padding-inline: 1rem }
.go .primary { padding-inline: 2rem }

.skip, .skip label { align-items: center; display: flex; flex-wrap: wrap; font-size: 0.88rem; font-weight: 400; gap: 0.4rem }
.skip { column-gap: 0.75rem }
.skip input { text-align: right; width: 3.25rem }
