.timeline, .taps { display: flex; align-items: center; gap: 4px; }

.step, .end-here { flex: none; height: 36px; }
.step { width: 40px; }
.timeline > :global(.strip) { margin-inline: 8px; }
.end-here { margin-inline-start: auto; padding-block: 0; font-size: 0.85rem; }

/* Its width is fixed, so that the buttons stay still as the numbers change. */
.place {
  width: 7.5rem;
  margin: 0;
  font-size: 0.8rem;
  font-variant-numeric: tabular-nums;
  line-height: 1.1;
  text-align: center;
}

/* A narrow screen gives the strip a line of its own. */
@media (width < 700px) {
  .timeline { flex-wrap: wrap; row-gap: 6px; }
  .timeline > :global(.strip) { flex-basis: 100%; order: 1; margin: 0; }
}

.place span { white-space: nowrap; }
.on-roll { display: none; }

/* These keep to an edge of the roll that doesn't move when a second hand comes or goes. */
@media (width < 700px) or (height < 500px) {
  .taps { display: none; }

  .on-roll {
    position: absolute;
    inset: 0 auto 0 0;
    display: flex;
    flex-direction: column;
    gap: 2px;
    width: var(--roll-left);
    padding-right: 3px;
    background: var(--ebony);
    color: var(--ivory);
  }

  .on-roll .step { flex: 1; width: 100%; background: #fff1; }
  .on-roll .place { width: auto; font-size: 10px; }
  .place span { display: block; }
}

@media (width >= 560px) and (height < 500px) {
  .on-roll { inset: 0 0 auto; flex-direction: row; justify-content: end; width: auto; height: var(--stage-top); padding: 0 0 2px; }
  .on-roll .step { flex: none; width: 54px; }
  .on-roll .place { width: 64px; font-size: 0.75rem; }
}
