section { margin-top: 1.5rem; padding-top: 0; border: 0 }
.empty { min-height: 0; padding-block: 1rem }
.requests { display: grid; grid-template-columns: repeat(auto-fill, minmax(min(100%, 20rem), 1fr)); gap: 1rem }
.count { margin-inline-start: 0.5rem; color: var(--muted-foreground); font-weight: 400 }

.request { position: relative; display: grid; align-content: start; gap: 0.7rem }
.request:hover { border-color: var(--ring) }
.request.urgent { border-color: var(--destructive) }
.request > * { margin: 0 }
.request > .row { --gap: 0.4rem; min-height: 1.5rem; margin-top: -0.4rem; font-size: 0.9em }
.heading { display: flex; flex-wrap: wrap; align-items: center; gap: 0.4rem 0.6rem }
.heading p { margin: 0 }

/* With two sides, each stretch has to be nearer its own town than the other's. */
.request > h4 { margin-top: 0.4rem; padding-top: 0.9rem; border-top: 1px solid var(--border); font-size: 1em }
.request > h4 + :global(*) { margin-bottom: -0.3rem }

/* The title's link covers the whole card. */
h3 a { color: inherit; text-decoration: none }
h3 a::after { content: ""; position: absolute; inset: 0; z-index: 1 }
