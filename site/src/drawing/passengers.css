.reflection {
  fill: none;
  stroke: currentColor;
  stroke-linecap: round;
  stroke-linejoin: round;
  stroke-width: 1.5;
  opacity: 0;
  transition: opacity 0.8s;
}

.reflection.present { opacity: 0.7; }
.face { fill: currentColor; fill-opacity: 0.08; }
.hat { fill: #0d2950; }

@media (prefers-reduced-motion: no-preference) {
  .present .puff { animation: puff 2s ease-out infinite; }
  .present .shimmer { animation: shimmer 1.6s linear infinite; }
}

@keyframes puff {
  0%, 100% { opacity: 0; }
  35% { opacity: 1; }
  100% { translate: -18px -3px; }
}

@keyframes shimmer {
  0%, 100% { opacity: 0; }
  40% { opacity: 1; }
  100% { translate: 0 -40px; }
}
