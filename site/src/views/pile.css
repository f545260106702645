.pile { align-items: end; display: flex; gap: 1rem 2rem; justify-content: space-between }

/* It gives up its spare width before the heaps have to scroll. */
.count { flex: 0 10000 auto; max-width: 21.5rem; min-width: 16rem }
h1 { font-size: 1.2rem; font-weight: 500; line-height: 1.1 }
h1 strong { font-size: 3.4rem; font-variant-numeric: lining-nums; font-weight: 600; letter-spacing: -0.02em }
.whole { color: var(--muted-foreground) }
.whole, .link { font-size: 0.82rem }

.allowances, .skipped, .uncompared, .date-orders { background: var(--warning-soft); border: 0; border-radius: var(--radius); font-size: 0.82rem; margin-top: 0.5rem; overflow-wrap: anywhere; padding: 0.35rem 0.7rem }
.skipped summary, .uncompared summary { font-weight: 600; margin: 0; padding: 0 }
.skipped pre { background: none; border: 0; border-radius: 0; font: 0.78rem/1.5 var(--font-figures); margin: 0.15rem 0 0; max-height: 9rem; overflow: auto; padding: 0 }
.uncompared ul { list-style: none; margin: 0; padding: 0 }
.allowances li + li, .uncompared li, .date-orders li + li { margin: 0.15rem 0 0 }
.allowances { background: var(--greenbar) }
.allowances, .date-orders { list-style: none }
.allowances li:first-child, .date-orders li:first-child { margin: 0 }

.legend { color: var(--muted-foreground); font-size: 0.78rem; line-height: 1.5; list-style: none; margin-top: 0.75rem; padding: 0 }
.legend li { margin: 0 }
.legend li::before { background: var(--tone); border-radius: 50%; content: ""; display: inline-block; height: 0.55rem; margin-right: 0.45rem; width: 0.55rem }
.legend .explained::before { background: linear-gradient(90deg, var(--chart-1) 50%, var(--chart-2) 50%); opacity: 0.4 }

.legend .unused { visibility: hidden }

.unexplained { --tone: var(--grain) }
.proposed { --tone: var(--highlight) }

/* A tolerated grain is a speck, so that it isn't told from an explained one by its color alone. */
.tolerated { --tone: var(--muted-foreground) }
.legend .tolerated::before { scale: 0.5 }
.heaps path.tolerated { stroke-width: 0.8 }

.heaps { align-items: end; display: flex; flex: auto; list-style: none; min-width: 0; overflow-x: auto; padding: 0 }
.heaps li { flex: 1 0 auto; margin: 0 }
.heaps button { border-radius: var(--radius); display: grid; font-size: 0.78rem; gap: 0; justify-items: center; line-height: 1.35; opacity: 1; outline-offset: -2px; padding: 0.3rem 0; width: 100% }
.heaps button:enabled:hover { background: var(--accent) }
.heaps svg { margin: 0 0.4rem 2px; max-width: none }
.heaps path { fill: none; stroke: var(--tone); stroke-linecap: round; stroke-width: 1.7 }
.heaps path.explained { animation: settle 0.9s ease-out; opacity: 0.3 }
.name { border-top: 1px solid var(--input); font-weight: 600; justify-self: stretch; padding: 0.35rem 0.5rem 0; text-align: center }
.left { color: var(--muted-foreground); padding: 0 0.5rem }
.left b { color: var(--foreground) }
.cleared .left b { color: var(--success) }

@keyframes settle { from { opacity: 1; stroke: var(--highlight) } }

@media (prefers-reduced-motion: reduce) { .heaps path.explained { animation: none } }
@media (max-width: 60rem) {
  .pile { align-items: stretch; flex-direction: column }
  .legend { column-gap: 1rem; display: flex; flex-wrap: wrap }
}
