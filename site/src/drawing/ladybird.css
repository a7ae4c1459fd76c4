.limbs { fill: none; stroke: var(--ink); stroke-linecap: round; stroke-width: 1.2; }
.body { fill: #16121f; stroke: var(--ink); stroke-width: 0.8; }
.eye { fill: white; }
.coronet { fill: var(--amber); }
.shell { transform-origin: -16px -9px; transition: rotate 0.5s; }
.shell path { fill: #ef4136; }
.shell circle { fill: #16121f; }
.shell .shine { fill: none; stroke: #ffffffaa; stroke-linecap: round; stroke-width: 1.5; }
.wing { fill: #ffffffaa; opacity: 0; transform-origin: -8px -14px; }

.refreshed .shell { rotate: -38deg; }
.refreshed .wing { opacity: 1; }

@media (prefers-reduced-motion: no-preference) {
  .refreshed { animation: rejoice 0.5s ease-out 12 alternate; }
  .refreshed .wing { animation: flutter 0.06s 100 alternate; }
}

@keyframes rejoice { to { translate: 0 -22px; } }
@keyframes flutter { to { rotate: -22deg; } }
