/* These reach into the gap above the deck's name, so that they take no height from the cards. */
.deck-buttons { position: absolute; top: -9px; display: flex; gap: 4px; }

button.icon {
  width: 32px;
  min-width: 0;
  height: 28px;
  min-height: 0;
  padding: 0;
  border-color: #fff3;
  background: #0003;
  color: var(--ivory);
  touch-action: manipulation;
}

button:not([aria-disabled="true"]):hover { background: #fff2; }
button[aria-disabled="true"] { opacity: 0.4; cursor: default; }

@media (width < 700px) or (height < 500px) {
  .deck-buttons { display: none; }
}
