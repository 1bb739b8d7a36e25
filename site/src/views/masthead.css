.masthead { display: flex; flex-wrap: wrap; align-items: center; gap: 8px 18px; }
hgroup { margin-inline-end: auto; }
h1 { font: 600 1.7rem / 1.1 var(--font-heading); letter-spacing: 0; }
p { margin: 0; color: var(--soft); font-size: 0.85rem; }

label { font-size: 0.85rem; white-space: nowrap; }
.tools { display: flex; gap: 6px; }

button:not(.primary) { border-color: #fff3; background: #0003; color: var(--ivory); }
button:not(.primary):enabled:hover { background: #fff2; }
.listen { min-width: 6.2em; }

@media (width < 1020px) {
  .tools span { position: absolute; width: 1px; overflow: hidden; clip-path: inset(50%); }
}

@media (width < 700px) {
  .masthead { justify-content: space-between; gap: 6px; }
  hgroup { order: -2; min-width: 50%; }
  h1 { font-size: 1.35rem; }
  p { display: none; }
  label { order: -1; font-size: 0.78rem; }
}
