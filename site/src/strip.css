.strip { container-type: inline-size; display: grid; gap: 0.3rem; direction: ltr }

.marks { position: relative; height: 1.7rem; margin-bottom: -0.3rem; color: var(--muted-foreground) }
.marks > span { position: absolute; top: 0; display: grid; translate: -50% }
.marks > span::after { content: ""; justify-self: center; width: 1px; height: 0.55rem; margin-top: 0.15rem; background: currentColor }

/* A phone has no room for the icons, so only their ticks are left. */
@media (width < 40rem) {
  .marks { height: 0.7rem }
  .marks > span > :global(*) { display: none }
}

.asphalt {
  position: relative;
  height: var(--road-width, 0.8rem);
  border-radius: 3px;
  background: repeating-linear-gradient(90deg, #fff9 0 8px, transparent 8px 18px) center / 100% 1px no-repeat, var(--asphalt);
}

/* A stretch of a few hundred meters still has to show on a long highway. */
.shade { position: absolute; inset-block: -2px; min-width: 4px; border-radius: 2px; background: var(--amber); transition: left 0.35s, right 0.35s }

.way-in {
  position: absolute;
  top: 50%;
  display: grid;
  place-items: center;
  width: 1.3rem;
  height: 1.3rem;
  border-radius: 0.3rem;
  background: var(--sign);
  box-shadow: 0 0 0 1.5px white;
  color: white;
  font-size: 0.8rem;
  translate: -100% -50%;
  transition: left 0.35s;
}

.searches { position: relative; height: 4px; margin-top: 2px }
.searched { position: absolute; min-width: 4px; border-top: 4px dotted var(--destructive) }

/* A label that doesn't fit moves to the next line whole, and the last stays at its end of the road. */
.ends { display: flex; flex-wrap: wrap; gap: 0 1rem; color: var(--muted-foreground); font-size: 0.8rem }
.ends > :not(:first-child) { margin-left: auto }

@container (width < 28rem) { .ends > .danger { order: -1; flex-basis: 100%; text-align: center } }

@media (prefers-reduced-motion) { .shade, .way-in { transition: none } }
