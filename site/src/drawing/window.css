.drawing { display: grid; user-select: none; }
.layer { grid-area: 1 / 1; width: 100%; will-change: transform; }
