@import "stet/look";

@palette { color: #ffcf70 }

:root {
  color-scheme: dark;
  --paper: #123a6b;
  --deep: #0a2347;
  --ink: #e4f1ff;
  --faint-ink: #a9c8ec;
  --rule: #a9c8ec55;
  --amber: #ffcf70;
  --water: #6fdcff;
  --breath: #8ff0dc;
  --forehead: #ffb3c7;
  --heater: #ffa568;

  --background: var(--paper);
  --foreground: var(--ink);
  --card: var(--deep);
  --popover: var(--deep);
  --muted-foreground: var(--faint-ink);
  --border: var(--rule);
  --ring: var(--amber);
  --radius: 2px;
  --font-sans: "Iowan Old Style", "Palatino Linotype", Palatino, Georgia, "Liberation Serif", serif;
  --font-heading: var(--font-sans);
  --lettering: ui-monospace, Menlo, Consolas, "Liberation Mono", monospace;
}

body {
  min-height: 100dvh;
  font-size: 1rem;
  line-height: 1.35;
  background:
    linear-gradient(#ffffff08 1px, transparent 1px) 0 0 / 24px 24px,
    linear-gradient(90deg, #ffffff08 1px, transparent 1px) 0 0 / 24px 24px,
    radial-gradient(circle at 40% 30%, #17477f, #0d2c55) fixed;
}

button {
  border: 1px solid var(--rule);
  background: transparent;
  box-shadow: none;
  color: var(--ink);
  font: 0.78rem var(--lettering);
}

button:hover:enabled { background: #ffffff1a; }

button.primary,
button.primary:hover:enabled {
  min-height: 2.6rem;
  border-color: var(--amber);
  background: var(--amber);
  color: var(--deep);
  font-weight: bold;
  letter-spacing: 0.08em;
  text-transform: uppercase;
}

button.primary:hover:enabled { background: #ffe0a0; }

button:is([aria-pressed="true"], [aria-selected="true"]),
button:is([aria-pressed="true"], [aria-selected="true"]):hover:enabled {
  background: var(--ink);
  color: var(--deep);
}

.lettering {
  color: var(--faint-ink);
  font: 0.7rem/1.4 var(--lettering);
  letter-spacing: 0.08em;
  text-transform: uppercase;
}

.effect-breath { color: var(--breath); }
.effect-forehead { color: var(--forehead); }
.effect-heater { color: var(--heater); }

/* The page is as wide as it can be while the drawing and the timetable both fit in the window. */
.office {
  display: grid;
  grid-template: "masthead masthead" "drawing desk" "timetable desk" 1fr / minmax(0, 1fr) clamp(16rem, 28vw, 20rem);
  gap: 0.4rem 1.2rem;
  max-width: max(66rem, (100dvh - 13.5rem) * 1.625 + 23.2rem);
  margin: 0 auto;
  padding: 0.6rem 1rem;
  background: none;
}

.masthead {
  grid-area: masthead;
  display: flex;
  flex-wrap: wrap;
  align-items: center;
  gap: 0.5rem 1rem;
  padding-bottom: 0.5rem;
  border-bottom: 3px double var(--rule);
}

.masthead hgroup { margin-right: auto; }
.masthead hgroup p { margin: 0; font-size: 0.92rem; font-style: italic; }

.masthead h1 {
  margin: 0;
  font-size: clamp(1.15rem, 2.2vw, 1.7rem);
  font-weight: normal;
  letter-spacing: 0.16em;
  text-transform: uppercase;
}

.masthead [role="tablist"] { flex: 1 1 20rem; flex-wrap: wrap; justify-content: end; gap: 0.2rem; border: 0; box-shadow: none; }
.masthead [role="tab"] { gap: 0.15rem; min-height: 2.25rem; margin: 0; padding: 0 0.6rem; }

.masthead .button-row button { flex: auto; white-space: nowrap; }
.masthead .finished { width: 0.75rem; fill: #22b8ff; stroke: none; }

.drawing { grid-area: drawing; display: grid; user-select: none; }
.layer { grid-area: 1 / 1; width: 100%; will-change: transform; }
.misted { filter: blur(6px); }
.sunlit .misted { opacity: 0.3; transition: opacity 2s; }
.frosted { filter: drop-shadow(0 0 5px #9fd4ff99); }
.doors-open .frosted { filter: drop-shadow(0 0 7px #d5f3ff); }
.sunlit .frosted { filter: drop-shadow(0 0 5px #ffcf9099); }
#glass { cursor: crosshair; touch-action: none; }
#glass:focus:not(:focus-visible) { outline: none; }

.desk {
  grid-area: desk;
  display: flex;
  flex-direction: column;
  gap: 0.75rem;
  margin: 0.5rem 0 0;
  padding: 1rem;
  border: 1px solid var(--faint-ink);
  outline: 1px solid var(--rule);
  outline-offset: 3px;
  background: #0a234799;
}

.desk h2 { font-size: 1.55rem; font-weight: normal; line-height: 1.15; overflow-wrap: anywhere; }
.desk :is(h2, h3, p) { margin: 0; }

.button-row { display: flex; gap: 0.3rem; }
.button-row button { flex: 1; }

dialog { width: min(42rem, 100vw - 1rem); max-width: none; padding: 1rem; background: var(--deep); }
.dialog-heading { display: flex; align-items: center; justify-content: space-between; margin-bottom: 0.8rem; }
.dialog-heading h2 { margin: 0; font-size: 1.4rem; font-weight: normal; }

/* Toasts keep clear of the desk's buttons. */
.toasts { --toasts-inset: auto auto 1rem 1rem; }

@media (max-width: 40rem), (max-width: 60rem) and (orientation: portrait) {
  .office { grid-template: "masthead" "drawing" "timetable" "desk" / minmax(0, 1fr); padding: 0.5rem; }
  .masthead [role="tablist"] { justify-content: start; }
  .masthead [role="tab"] { padding: 0 0.35rem; }
  .masthead .button-row button { min-height: 1.7rem; }
}
