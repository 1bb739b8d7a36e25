.pad {
  container-type: inline-size;
  display: grid;
  grid-template-rows: var(--stage-top) minmax(0, 1fr);
  background: var(--ebony);
  user-select: none;
}

header {
  display: grid;
  grid-template: 1fr auto / repeat(5, 1fr);
  align-items: center;
  padding-bottom: 2px;
  border-bottom: 4px solid var(--hand);
  text-align: center;
  white-space: nowrap;
}

/* In a narrow pad this is small enough for two lines to fit. */
h2 {
  grid-column: 1 / -1;
  margin: 0;
  font-size: clamp(0.7rem, 4.8cqw, 0.9rem);
  line-height: 1.1;
  white-space: normal;
}

small { font-size: 0.7rem; line-height: 1.3; }

.keys {
  display: grid;
  grid-template: repeat(5, minmax(0, 1fr)) / repeat(5, minmax(0, 1fr));
}

/* Lower keys are darker. */
button {
  position: relative;
  display: grid;
  place-items: center;
  min-height: 0;
  padding: 0;
  border: 1px solid var(--ebony);
  border-radius: 5px;
  background: color-mix(in oklab, #fffcf2 calc((var(--octave) - 2) * 25%), #cbbd9c);
  box-shadow: inset 0 -4px 0 #0002;
  color: var(--hand);
  cursor: pointer;
  transition: background 0.35s;
}

button.aimed { background: color-mix(in oklab, var(--hand) 18%, #fffcf2); transition: none; }

button.down {
  background: var(--hand);
  box-shadow: inset 0 3px 6px #0006;
  transition: none;
}

button:focus-visible { outline: 3px solid var(--hand); outline-offset: -5px; }

/* One key glows until the first card is dealt. */
button.beckons::before {
  content: "";
  position: absolute;
  inset: 0;
  border-radius: inherit;
  background: var(--brass);
  animation: beckon 1.6s ease-in-out infinite;
}

@keyframes beckon { 50% { opacity: 0.1; } }

.fan { position: relative; display: grid; margin-top: -6px; pointer-events: none; }

i {
  grid-area: 1 / 1;
  width: 12px;
  height: 17px;
  border: 1px solid #fffcf2;
  border-radius: 2.5px;
  background: var(--hand);
  transform-origin: 50% 150%;
  rotate: calc((var(--place) - (var(--count) - 1) / 2) * 15deg);
}

.letter { position: absolute; inset: 3px auto auto 6px; color: #5c5036; font-size: 0.66rem; font-weight: 600; }

button.down .letter { color: var(--ivory); }

@media (pointer: coarse) or (width < 700px) {
  .letter { display: none; }
}

@container (width < 250px) {
  small span { display: none; }
  .fan { margin-top: 4px; scale: 0.75; }
  .letter { inset: 1px auto auto 3px; }
}
