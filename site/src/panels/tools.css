.tools { display: grid; grid-template-columns: repeat(4, 1fr); gap: 0.3rem; }
.tools button { flex-direction: column; gap: 0.2rem; height: auto; padding: 0.45rem 0; }
.hint { min-height: 2.7em; color: var(--faint-ink); font-size: 0.95rem; font-style: italic; }

.stock { display: grid; grid-template-columns: 1fr auto; gap: 0.15rem; }
.stock b { color: var(--ink); font-weight: normal; text-transform: none; }
.gauge { grid-column: 1 / -1; height: 6px; border: 1px solid var(--rule); }
.gauge div { height: 100%; background: var(--amber); }
