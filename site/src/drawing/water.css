path { fill: none; stroke-linecap: round; }

.water { fill: #dcefff; stroke: white; stroke-width: 1.2; transition: fill 1.5s; }
.glint { fill: white; }
.halo { fill: #0a2347; stroke: var(--amber); stroke-width: 2; opacity: 0; transition: opacity 1.5s; }
.liquid .water { fill: #22b8ff; }
.liquid .halo { opacity: 0.65; }

.trail { stroke: #22c4ff; stroke-width: 3; }

.as-built .stems { stroke: #ffffff38; stroke-width: 9; }
.as-built .trail { stroke: var(--water); stroke-dasharray: 5 6; stroke-width: 1.4; }
.as-built .end { stroke: var(--water); stroke-width: 2; }
