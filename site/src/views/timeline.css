.timeline, .taps { display: flex; align-items: center; gap: 4px; }

button {
  flex: none;
  height: 36px;
  min-height: 0;
  padding-block: 0;
  border-color: #fff3;
  background: #0003;
  color: var(--ivory);
  touch-action: manipulation;
}

button.icon { width: 40px; min-width: 0; padding: 0; }
button:enabled:not([aria-disabled="true"]):hover { background: #fff2; }
button[aria-disabled="true"] { opacity: 0.4; cursor: default; }
.timeline > :global(.strip) { margin-inline: 8px; }
.end-here { margin-inline-start: auto; font-size: 0.85rem; }

/* Its width is fixed, so that the buttons stay still as the numbers change. */
.place {
  width: 7.5rem;
  margin: 0;
  font-size: 0.8rem;
  font-variant-numeric: tabular-nums;
  line-height: 1.1;
  text-align: center;
}

/* A narrow screen gives the strip a line of its own. */
@media (width < 700px) {
  .timeline { flex-wrap: wrap; row-gap: 6px; }
  .timeline > :global(.strip) { flex-basis: 100%; order: 1; margin: 0; }
}
