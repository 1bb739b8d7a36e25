.next-deck { --hand: var(--red); container-type: inline-size; }
.open h2 { color: var(--brass); }
.open header small { color: var(--ivory); }

.chosen { margin-inline-start: auto; font-size: 0.8rem; }
button.link { color: var(--brass); font-size: 0.8rem; }
small + button.link { margin-inline-start: auto; }

.offers { display: grid; grid-template-columns: repeat(4, minmax(0, 1fr)); gap: 8px; }

.tile {
  grid-template: auto auto / auto minmax(0, 1fr);
  align-content: center;
  align-items: center;
  gap: 4px 8px;
  height: 92px;
}

.tile > :global(.figure) { grid-row: 1 / 3; width: 58px; }
button.tile > :global(.figure) { color: var(--hand); }
button.tile[aria-pressed="true"] > :global(.figure) { color: inherit; }
button.tile { animation: arrive 0.25s ease-out; }

.waiting { background: none; box-shadow: inset 0 0 0 1px #fff2; color: var(--soft); }
.waiting small { font-size: 0.75rem; line-height: 1.25; }

@keyframes arrive { from { opacity: 0; translate: 0 8px; } }

/* Once a deck is picked or moved, its name and the way back need the room. */
@container (width < 880px) {
  header:has(.link) .advice { display: none; }
}

@media (width < 860px) or (height < 500px) {
  .tile { grid-template-columns: minmax(0, 1fr); }
  .tile > :global(.figure) { display: none; }
}

/* A phone has room for only how each deck begins. */
@media (width < 700px) or (height < 500px) {
  .chosen { order: 1; width: 100%; }
  button.link { margin-inline-start: auto; }

  .offers { gap: 5px; }
  .tile { align-content: space-between; height: auto; min-height: 70px; padding: 4px 5px; }
  .tile strong { font-size: min(0.7rem, 3.4cqw); }
  .tile .notes { grid-template-columns: repeat(3, minmax(0, 1fr)); }
  .notes > :nth-child(n + 4), .waiting small { display: none; }
  .waiting { align-content: center; text-align: center; }
  .open h2 { display: none; }
}
