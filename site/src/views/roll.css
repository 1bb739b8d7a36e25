.roll {
  position: relative;
  display: grid;
  flex: 1;
  min-width: 0;
  padding: var(--stage-top) 0 0 var(--roll-left);
  overflow: hidden;
  border-radius: 6px;
  background: #f7f0de;
  color: var(--ebony);
  box-shadow: inset 18px 0 22px -16px #5c481f99, inset -18px 0 22px -16px #5c481f99;
  user-select: none;
}

.paper { position: relative; display: grid; grid-template-rows: repeat(5, 1fr); cursor: pointer; }

.octave {
  display: grid;
  place-items: end;
  padding: 2px 8px;
  border-top: 1px solid #b9a77c66;
  color: #776944;
  font-size: 0.68rem;
  line-height: 1;
}

.octave:nth-child(odd) { background: #b9a77c1c; }

/* Notes appear at the drawing's right edge, which leaves a margin for the outline of the next. */
svg { overflow: visible; pointer-events: none; }
.paper > svg { position: absolute; inset: 0; width: calc(100% - min(110px, 14%)); height: 100%; }

/* At an earlier place they appear in the middle, so that the later ones can be seen. */
.earlier .paper > svg { width: 50%; }
.join { stroke: var(--brass); stroke-width: 3; }
.chord.later, .bar.later { opacity: 0.3; }
.bar-title.later { fill-opacity: 0.4; }
.thread.later { opacity: 0.15; }

.bar { stroke: #776944; stroke-width: 1; }
.thread { stroke: var(--hand); stroke-width: 1.2; opacity: 0.45; }
.tail { stroke: var(--hand); stroke-width: 5; stroke-linecap: round; opacity: 0.3; }
.held .tail { opacity: 0.6; }
.head { fill: var(--hand); stroke: #f7f0de; stroke-width: 1; }

text {
  fill: #fffdf6;
  font: 700 9.5px var(--font-sans);
  letter-spacing: -0.05em;
  text-anchor: middle;
  dominant-baseline: central;
}

.bar-title {
  fill: #554a2e;
  font: italic 13px var(--font-heading);
  letter-spacing: 0;
  text-anchor: start;

  /* The outline hides the end of the title before, when passes are close together. */
  stroke: #f7f0de;
  stroke-width: 8;
  paint-order: stroke;
}

.ripple { fill: var(--hand); opacity: 0; transform-box: fill-box; transform-origin: center; }
.chord .ripple { animation: ripple 0.9s ease-out; }

@keyframes ripple { from { opacity: 0.4; } to { scale: 4; } }

.ghost .head { fill: #f7f0de; stroke: var(--hand); stroke-dasharray: 2.5 2; }
.ghost text { fill: var(--hand); }

@media (width < 900px) {
  .head { r: 7.5px; }
  text { font-size: 7.5px; }
}

/* On a phone's side, the tap buttons are where the titles would be. */
@media (width >= 560px) and (height < 500px) {
  .bar-title { translate: 0 24px; }
}
