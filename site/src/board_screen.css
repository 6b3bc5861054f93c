.requests { display: grid; grid-template-columns: repeat(auto-fill, minmax(min(100%, 20rem), 1fr)); gap: 1rem }
.count { margin-inline-start: 0.5rem; color: var(--muted-foreground); font-weight: 400 }

.request { position: relative; display: grid; align-content: start; gap: 0.7rem }
.request:hover { border-color: var(--ring) }
.request.urgent { box-shadow: inset 0 3px var(--destructive-fill) }
.request > .row { --gap: 0.4rem; margin-top: -0.4rem; font-size: 0.9em }

/* The title's link covers the whole card. */
h3 a { color: inherit; text-decoration: none }
h3 a::after { content: ""; position: absolute; inset: 0; z-index: 1 }
