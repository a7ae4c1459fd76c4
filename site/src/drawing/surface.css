.sight { stroke: var(--amber); stroke-width: 2; opacity: 0; }
:global(:focus-visible) > .sight { opacity: 1; }
