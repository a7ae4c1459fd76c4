/* It scrolls by itself, so that the glass stays in sight. */
.schedule {
  display: grid;
  flex: 1 1 0;
  align-content: start;
  gap: 0.5rem;
  min-height: 14rem;
  margin: 0 -0.7rem 0 -0.3rem;
  padding: 0 0.7rem 0.3rem 0.3rem;
  overflow-y: auto;
  border-bottom: 1px solid var(--rule);
  scrollbar-color: var(--rule) transparent;
  scrollbar-width: thin;
}

.hint { color: var(--faint-ink); font-size: 0.95rem; font-style: italic; }
.schedule h3 { margin-top: 0.3rem; padding-top: 0.5rem; border-top: 1px solid var(--rule); color: var(--amber); }

.figures, header { display: flex; align-items: end; gap: 0.3rem; }
.figures { flex-wrap: wrap; }
label { flex: 1 1 2.4rem; gap: 0.1rem; min-width: 0; margin: 0; }
label .lettering { font-size: 0.62rem; letter-spacing: 0; }

input {
  width: 100%;
  min-width: 0;
  height: 1.9rem;
  min-height: 0;
  padding: 0 0.4rem;
  border-color: var(--rule);
  background: var(--deep);
  box-shadow: none;
  color: var(--ink);
  font: 1rem var(--font-sans);
}

input[inputmode] { padding: 0; font: 0.85rem var(--lettering); text-align: center; }

.hours { flex: 2 1 6.7rem; }
.item { display: grid; gap: 0.25rem; padding-left: 0.45rem; border-left: 2px solid; }
.item header :is(label, .lettering) { color: inherit; }
.paper { color: #e9e2cc; }

button { gap: 0.15rem; padding: 0; font-size: 0.72rem; }
.remove { flex: none; width: 1.9rem; height: 1.9rem; min-height: 0; }

/* A phone would zoom in on any smaller lettering. */
@media (max-width: 40rem), (max-width: 60rem) and (orientation: portrait) {
  .schedule { flex: none; overflow: visible; border: 0; }
  input, .remove { height: 2.3rem; }
  input[inputmode] { font-size: 1rem; }
  .remove { width: 2.3rem; }
}
