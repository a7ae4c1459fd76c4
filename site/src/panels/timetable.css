.timetable {
  grid-area: timetable;
  position: relative;
  align-self: start;
  min-height: 6.6rem;
  margin: 0 4.4%;
  font: 0.7rem/1.1rem var(--lettering);
}

ol, ul { margin: 0; padding: 0; list-style: none; }
li { display: flex; margin-block: 0; white-space: pre; }

.stops { height: 1.1rem; }
.stops li { position: absolute; top: 1.15rem; bottom: 0; justify-content: center; background: #ffffff14; }
.stops span { margin-top: -1.15rem; color: var(--faint-ink); }

/* The ends overhang by half the thumb's width, so that its center lines up with the bars. */
input { position: relative; display: block; width: calc(100% + 1rem); max-width: none; margin: 0.2rem -0.5rem; }

.riders { container-type: inline-size; }
.riders li > span { flex: none; overflow: hidden; text-overflow: ellipsis; }

.riders li {
  position: relative;
  margin-top: 2px;
  padding: 0 0.3rem;
  border-bottom: 1px solid;
  background: color-mix(in srgb, currentColor 13%, transparent);
}

.riders .on { background: color-mix(in srgb, currentColor 28%, transparent); }
.riders .late { justify-content: end; }

@media (max-width: 40rem) {
  .stops span { font-size: 0.55rem; line-height: 1; text-align: center; white-space: normal; }
}
