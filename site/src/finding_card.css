.finding { display: flex; flex-wrap: wrap; align-items: start; gap: 1rem 2rem }
.finding > .stack { --gap: 0.5rem; flex: 3 1 18rem }
.entrance { flex: 2 1 17rem }
.entrance.missing { background: var(--muted); color: var(--muted-foreground); outline-color: var(--border) }

.figure { font-size: 2.1rem; font-weight: 700; font-variant-numeric: tabular-nums; letter-spacing: -0.02em; line-height: 1.2 }
p { margin: 0 }
.length { margin-top: 0.4rem }
.length mark { padding: 0.15em 0.5em; border-radius: 0.3em; background: var(--amber); color: var(--amber-ink); font-weight: 600 }

.conflict { display: grid; gap: 0.5rem; padding: 1rem; border-radius: var(--radius); background: var(--destructive-soft) }
.conflict .figure { font-size: 1.5rem }
.conflict ul { margin: 0; padding-inline-start: 1.2rem; list-style: disc }
.directions { --gap: 0.25rem }
.directions button { max-width: 100%; white-space: normal }

/* The two sides get the same room, so that neither looks likelier. */
.sides { display: grid; grid-template-columns: repeat(auto-fit, minmax(min(100%, 22rem), 1fr)); gap: 1.25rem 2rem }
.side { padding-top: 1rem; border-top: 1px solid var(--border) }
.side h3 { margin: 0; font-size: 1.15rem; overflow-wrap: anywhere }
