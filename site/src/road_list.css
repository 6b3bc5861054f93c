.road { margin: 0; padding: 0; list-style: none }

li {
  --before: var(--asphalt);
  --after: var(--asphalt);
  display: flex;
  align-items: center;
  gap: 0.7rem;
  min-height: 3.1rem;
  margin: 0;
}
li.shaded-before { --before: var(--amber) }
li.shaded-after { --after: var(--amber) }

.km { flex: none; min-width: 2.4rem; color: var(--muted-foreground); font-size: 0.85em; font-variant-numeric: tabular-nums; text-align: end }

.lane {
  display: grid;
  flex: none;
  place-items: center;
  align-self: stretch;
  width: 2rem;
  background: linear-gradient(var(--before) 50%, var(--after) 50%) center / 0.9rem 100% no-repeat;
  margin-block: -0.5px;
}

.pin { display: grid; place-items: center; width: 1.9rem; height: 1.9rem; border: 1.5px solid var(--input); border-radius: 50%; background: var(--card) }
.pin.joins { border-color: white; border-radius: 0.4rem; background: var(--sign); color: white }

.about { flex: 1; min-width: 0; padding-block: 0.45rem; line-height: 1.3; overflow-wrap: anywhere }
.title { margin-inline-end: 0.4rem }
.shaded-before .title, .shaded-after .title { font-weight: 600 }
.segmented { flex: none }
.segmented [aria-pressed=true] { background: var(--primary); color: var(--primary-foreground) }

@media (width < 30rem) { .segmented { flex-direction: column } }
