.clock { color: var(--amber); font: 2.6rem/1 var(--lettering); }

.subjects { gap: 0.3rem; border: 0; box-shadow: none; }
.subjects :global(button) { flex: auto; height: auto; min-height: 2.1rem; margin: 0; padding: 0; white-space: normal; }
.subject { display: flex; flex: 1; flex-direction: column; gap: 0.75rem; margin: 0; padding: 0; }

.departure button { flex: auto; height: auto; padding-inline: 0.5rem; white-space: normal; }

.papers { display: grid; gap: 0.3rem; }
.papers input { min-width: 0; background: var(--deep); font: 1rem var(--lettering); }

aside {
  display: grid;
  gap: 0.35rem;
  margin-top: auto;
  padding-top: 0.6rem;
  border-top: 1px solid var(--rule);
  font-size: 0.92rem;
}

.verdict { display: grid; gap: 0.7rem; justify-items: start; }

.verdict h3 {
  padding: 0.15rem 0.7rem;
  border: 4px double;
  color: var(--amber);
  font: bold 1.3rem var(--lettering);
  letter-spacing: 0.2em;
  text-transform: uppercase;
  rotate: -3deg;
}

/* On a phone the instruments come first, so that they're next to the glass. */
@media (max-width: 40rem), (max-width: 60rem) and (orientation: portrait) {
  hgroup, .brief, aside, .papers { order: 1; }
}

.log { display: grid; gap: 0.5rem; margin: 0; padding: 0; color: var(--faint-ink); font-size: 0.95rem; }
.log li { display: flex; align-items: baseline; gap: 0.6rem; margin: 0; }
.log span { overflow-wrap: anywhere; }
.log li:first-child { color: white; }
.log time { font: 0.75rem var(--lettering); }
