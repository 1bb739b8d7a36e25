/* These reach into the gap above the deck's name, so that they take no height from the cards. */
.deck-buttons { position: absolute; top: -7px; display: flex; gap: 4px; }

button.icon {
  width: 32px;
  min-width: 0;
  height: 28px;
  min-height: 0;
  padding: 0;
  border-color: #fff3;
  background: #0003;
  color: var(--ivory);
  touch-action: manipulation;
}

button:not([aria-disabled="true"]):hover { background: #fff2; }
button[aria-disabled="true"] { opacity: 0.4; cursor: default; }

.further-down { display: none; }

/* A phone has room for these in a row that's already there. */
@media (width < 700px) or (height < 500px) {
  .deck-buttons { display: none; }
  .further-down { position: static; display: flex; align-items: center; margin-inline-start: auto; }
  button.icon { width: 36px; height: 36px; }
  small { font-size: 0.75rem; }
}

/* On its side, the strip needs that row, so they go in the dial's part of the page's grid. */
@media (width >= 560px) and (height < 500px) {
  .further-down { position: absolute; inset: 0 0 auto auto; grid-area: dial; flex-direction: column; }
}
