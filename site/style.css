@import "stet/look";

/* The colors are the road's: blue signs, gray asphalt, and a patrol's amber for where to look. */
@palette { color: #14509e; gray: cool }

:root {
  --sign: #14509e;
  --asphalt: light-dark(#434b57, #39414d);
  --amber: #ffb81c;
  --amber-ink: #2b1d00;
}

.shell > main { max-width: 84rem }
@media (width >= 78rem) { .shell > header { padding-inline: max(2.5rem, (100% - 79rem) / 2) } }

.sign {
  display: grid;
  gap: 0.15rem;
  padding: 1.1rem 1.35rem;
  border-radius: 0.9rem;
  background: var(--sign);
  color: white;
  outline: 2px solid white;
  outline-offset: -7px;
}
.sign strong { display: flex; align-items: center; gap: 0.5rem; font-size: 1.35rem; line-height: 1.2 }

.shield {
  flex: none;
  padding: 0.2em 0.65em;
  border-radius: 0.4em;
  background: var(--sign);
  color: white;
  font-weight: 700;
  outline: 1px solid white;
  outline-offset: -3px;
}

.me { display: flex; align-items: center; gap: 0.5rem; color: inherit; line-height: 1.15; text-decoration: none }
.me small { display: block; color: var(--muted-foreground) }

.pair { display: grid; grid-template-columns: 1fr 1fr; gap: 1rem }
/* On a phone the table lays out a row's cell for one button, and several would overlap. */
.row-buttons { display: inline-flex }
.row-buttons > button { margin-inline: 0 }
.closures > li { align-items: center; overflow-wrap: anywhere }
.closures button { flex: none }
.pasted { min-height: 8rem; max-height: 40vh }
.badge.side-left { max-width: 100%; height: auto; white-space: normal; overflow-wrap: anywhere }
p.alert { max-width: none }
.slim { max-width: 28rem }

/* Signing in */
.doorway { display: grid; gap: 1.25rem; max-width: 28rem; margin-inline: auto; padding: 10vh 1rem 2rem }
.sign-in { width: 100% }
.signed-out { visibility: hidden }
.sign-in-again { width: 26rem; border: 0; background: none; box-shadow: none }
.sign-in-again[open] { display: grid; gap: 1rem }
.sign-in-again > .row { order: -1 }
.sign-in-again::backdrop { background: var(--background) }
fieldset[name=code] { display: contents }

.titled { display: flex; align-items: center; gap: 0.6rem }
.people > li { align-items: center; gap: 0.75rem }
.aside { display: block; color: var(--muted-foreground); font-weight: 400 }

.new-request { display: grid; grid-template-columns: repeat(auto-fit, minmax(min(100%, 22rem), 1fr)); max-width: none }
.choices { display: grid; grid-template-columns: 1fr 1fr; gap: 0.5rem }
.choices.one-column { grid-template-columns: 1fr }
.choices label { margin: 0; padding: 0.7rem; border: 1px solid var(--border); border-radius: var(--radius) }
.choices label:has(:checked) { border-color: var(--ring); background: var(--selected) }

/* A request */
.workspace { display: grid; grid-template-columns: minmax(0, 1fr); align-items: start; gap: 1rem }
@media (width >= 50rem) {
  .workspace { grid-template-columns: minmax(0, 4fr) minmax(0, 5fr) }
  .workspace > :nth-child(2) { grid-row: span 2 }
}
@media (width >= 78rem) {
  .workspace { grid-template-columns: minmax(0, 4fr) minmax(0, 5fr) minmax(0, 3fr) }
  .workspace > :nth-child(2) { grid-row: auto }
}
.question { display: grid; gap: 0.4rem; border-color: var(--amber); background: var(--warning-soft) }
.question > *, .notice > *, .log p { margin: 0 }
.question > small { color: var(--warning); font-weight: 600 }
.question h2 { font-size: 1.2rem }
.question .row { --gap: 0.5rem; margin-top: 0.4rem }
.question button:not(.ghost) { max-width: 100%; white-space: normal; overflow-wrap: anywhere; border: 1px solid var(--input); background: var(--card) }
.question button:not(.ghost):hover { background: var(--selected) }
.clues:empty { display: none }
[role=combobox] { width: 100% }
.with-button { align-items: end }
.with-button > div { flex: 1 }
.plate { padding: 0.15em 0.6em; border: 1.5px solid; border-radius: 0.3em; font-family: ui-monospace, monospace; font-weight: 700 }
.log { display: grid; gap: 0.6rem; max-height: 26rem; margin: 0; padding: 0; overflow-y: auto; list-style: none; overflow-wrap: anywhere }
.log li { margin: 0 }

/* A patrol uses these on a phone, at the roadside. */
button.big { min-height: 3rem; padding-inline: 1.25rem; font-size: 1rem; white-space: normal }
.reports { display: grid; grid-template-columns: 1fr 1fr; gap: 0.5rem }
.notice { display: grid; gap: 0.75rem; border: 2px solid var(--amber); background: var(--warning-soft) }
.news { margin: 0; padding-inline-start: 1.2rem; font-size: 1.1rem; list-style: disc; overflow-wrap: anywhere }
