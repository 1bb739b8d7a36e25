button.link { margin-inline-start: auto; color: var(--brass); font-size: 0.8rem; }

.partners {
  container-type: inline-size;
  display: flex;
  flex-wrap: wrap;
  gap: 6px 8px;
  min-height: 72px;
}

/* This always takes one line, so that the keys don't move when it changes. */
.footnote { height: 16px; margin-top: -4px; font-size: 0.75rem; line-height: 16px; white-space: nowrap; }
.footnote strong { color: var(--brass); }

.tile { flex: 1 1 38%; grid-template-columns: 1fr; align-content: center; gap: 5px; min-width: min-content; }
.tile strong { white-space: nowrap; }
.tile .notes { gap: 3px; }
.tile .notes > span { background: var(--hand); color: #fffdf6; font-weight: 600; }
.tile[aria-pressed="true"] .notes > span { background: var(--ivory); color: var(--hand); }

/* The longest name takes some of its neighbor's width, and is small enough for both to fit. */
.partners:has(.long) strong { font-size: min(0.8rem, 3.4cqw); }

/* With room to spare, the notes are the shape of cards. */
.partners:not(:has(> :nth-child(3))) .notes > span { padding-block: 5px; }

@media (width < 700px) or (height < 500px) {
  .partners { min-height: 60px; }
  .footnote { margin-top: 0; }
}
