/* These reach into the gap above the deck's name, so that they take no height from the cards. */
.deck-buttons { position: absolute; top: -7px; display: flex; gap: 4px; }

.move { width: 32px; height: 28px; }
.further-down { display: none; }

/* A phone has room for these in a row that's already there. */
@media (width < 700px) or (height < 500px) {
  .deck-buttons { display: none; }
  .further-down { position: static; display: flex; align-items: center; margin-inline-start: auto; }
  .move { width: 36px; height: 36px; }
  small { font-size: 0.75rem; }
}

/* On its side, the strip needs that row, so they go in the dial's part of the page's grid. */
@media (width >= 560px) and (height < 500px) {
  .further-down { position: absolute; inset: 0 0 auto auto; grid-area: dial; flex-direction: column; }
}
