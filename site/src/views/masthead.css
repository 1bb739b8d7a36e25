.masthead { display: flex; flex-wrap: wrap; align-items: center; gap: 8px 18px; }
hgroup { margin-inline-end: auto; }
h1 { font: 600 1.7rem / 1.1 var(--font-heading); letter-spacing: 0; }
p { margin: 0; color: var(--soft); font-size: 0.85rem; }

label { font-size: 0.85rem; white-space: nowrap; }
.tools { display: flex; gap: 6px; }

button:not(.primary) { border-color: #fff3; background: #0003; color: var(--ivory); }
button:not(.primary):enabled:hover { background: #fff2; }
.listen { min-width: 6.2em; }

@media (width < 1020px) or (height < 500px) {
  .tools span { position: absolute; width: 1px; overflow: hidden; clip-path: inset(50%); }
}

/* A touch screen's larger buttons would take another line, which the keys and offers need. */
@media (width < 700px) or (height < 500px) {
  .masthead { justify-content: space-between; gap: 6px; }
  p { display: none; }
  label { min-height: 0; font-size: 0.78rem; }
  .tools { gap: 4px; }
  .tools button { height: 36px; min-height: 0; padding: 0; font-size: 0.875rem; }
  .tools button:not(.listen) { width: clamp(36px, 11vw, 42px); min-width: 0; }
}

@media (width < 700px) {
  hgroup { order: -2; min-width: 50%; }
  h1 { font-size: min(1.35rem, 6vw); }
  label { order: -1; }
}

@media (width >= 560px) and (height < 500px) {
  hgroup { min-width: 0; }
  h1 { font-size: 1.15rem; }
}
