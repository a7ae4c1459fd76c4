.night { fill: #021333; }
.stars { stroke: #a9c8ec77; stroke-linecap: round; stroke-width: 1.4; }
.moon { fill: #e4f1ff22; stroke: #a9c8ec88; }

.dawn { transition: opacity 0.2s; }
.sun { opacity: 0; translate: 0 120px; }
.morning .dawn { transition-duration: 2s; }
.morning .sun { opacity: 1; translate: 0; transition: opacity 1.5s, translate 4s ease-out; }

.hills { fill: #071638; stroke: #a9c8ec33; }
.town { fill: #010d26; stroke: #a9c8ec44; }
.lit { fill: #ffcf7040; }
.lamp { fill: none; stroke: #a9c8ec55; stroke-width: 3; }
.lamplight { fill: #ffcf700d; }
.bulb { stroke: #ffcf70aa; stroke-linecap: round; stroke-width: 6; }

@media (prefers-reduced-motion: no-preference) {
  .passing { transition: translate 0.1s linear; }
}

@media (prefers-reduced-motion: reduce) {
  .passing { display: none; }
}
