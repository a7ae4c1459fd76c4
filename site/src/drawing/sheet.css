text {
  fill: var(--faint-ink);
  font: 12px var(--lettering);
  letter-spacing: 0.1em;
  text-anchor: middle;
  text-transform: uppercase;
}

.caption.urgent { fill: white; font-size: 16px; font-weight: bold; }

.grid { stroke: #a9c8ec1c; }
.seal { fill: none; stroke: #0c2a52; stroke-width: 14; }
.line { fill: none; stroke: var(--ink); stroke-width: 1.2; }
.sill { fill: var(--paper); stroke: var(--ink); stroke-width: 1.2; }
.hatching { stroke: var(--rule); }

.dimensions path { fill: none; stroke: var(--faint-ink); stroke-width: 0.8; }
.dimensions .plumb { stroke: var(--rule); stroke-dasharray: 14 4 2 4; }
.dimensions .goal { stroke: var(--amber); stroke-width: 1.5; }
.bead-label { text-anchor: start; }
.bead-label.leftward { text-anchor: end; }

.zone circle {
  fill: currentColor;
  fill-opacity: 0.03;
  stroke: currentColor;
  stroke-dasharray: 6 5;
  stroke-opacity: 0.55;
  transition: fill-opacity 0.8s;
}

.zone.on circle { fill-opacity: 0.16; stroke-opacity: 1; }
.zone text { fill: currentColor; }

/* Notes on the glass get out of the ice's way. */
:global(.under-way) .on-glass { opacity: 0; transition: opacity 0.8s; }
:global(.under-way) .on .on-glass { opacity: 1; }

.first-stroke { fill: none; stroke: #ffcf70aa; stroke-dasharray: 6 4; stroke-width: 1.5; }
.first-stroke text { fill: var(--amber); stroke: none; font-size: 16px; }

.grips { fill: none; stroke: var(--amber); stroke-linecap: round; stroke-linejoin: round; stroke-width: 1.6; }
.grips rect { stroke-dasharray: 6 5; }

.notice rect { fill: #e9e2cc; }
.notice .border { stroke: #9c3a2e; }
.notice text { fill: #8a2d22; font-size: 14px; font-weight: bold; }

@media (max-width: 40rem) {
  text, .caption.urgent, .first-stroke text { font-size: 20px; letter-spacing: 0; }
  .grips { stroke-width: 3.5; }
}
