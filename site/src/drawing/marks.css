.marks { opacity: 0.55; }
.marks.editable { opacity: 1; }

path { fill: none; stroke: var(--ink); stroke-linecap: round; }
text { fill: var(--ink); font: 13px var(--lettering); text-anchor: middle; }

/* A bent guide's label is long enough for the guide to run through its figure. */
.gradient { paint-order: stroke; stroke: var(--paper); stroke-linejoin: round; stroke-width: 0.4em; }

.editable .guide { stroke-width: 2; }
.proposal { stroke: #a9c8ec55; }
.spillway { stroke-dasharray: 1 5; stroke-width: 1.6; }
.handle { fill: var(--paper); stroke: var(--ink); stroke-width: 1.5; }

.speck :is(circle, text) { fill: var(--amber); }
.speck path { stroke: var(--amber); }
.speck .thirst { fill: none; stroke: var(--amber); stroke-dasharray: 2 5; }

.graffiti path { stroke: #c9b8ff; stroke-dasharray: 23 2 9 3; stroke-width: 1.8; }
.graffiti circle { fill: #c9b8ff; }
.graffiti text { fill: #c9b8ff; font: italic 17px "Marker Felt", "Segoe Print", cursive; }
.kevs .handle { stroke: #c9b8ff; }
.kevs circle { fill-opacity: 0.4; }
.kevs text { fill: #c9b8ff; }

@media (max-width: 40rem) {
  text { font-size: 22px; }
  .editable .guide, .handle, .speck path { stroke-width: 4; }
}
