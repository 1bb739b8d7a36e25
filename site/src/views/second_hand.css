button.link { margin-inline-start: auto; color: var(--brass); font-size: 0.8rem; }

.partners {
  display: grid;
  grid-template-columns: repeat(auto-fit, minmax(max(130px, 40%), 1fr));
  gap: 6px 8px;
  min-height: 72px;
}

/* This always takes one line, so that the keys don't move when it changes. */
.footnote { height: 16px; margin-top: -4px; font-size: 0.75rem; line-height: 16px; white-space: nowrap; }
.footnote strong { color: var(--brass); }

.tile { grid-template-columns: minmax(0, 1fr); align-content: space-evenly; padding-block: 2px; }
.tile strong { white-space: nowrap; }
.partners .tile small { margin: 0; color: inherit; font-size: 0.7rem; line-height: 1.15; }
.tile .notes { gap: 3px; }
.tile .notes > span { background: var(--hand); color: #fffdf6; font-weight: 600; }
.tile[aria-pressed="true"] .notes > span { background: var(--ivory); color: var(--hand); }

@media (width < 360px) {
  .tile strong { font-size: 0.7rem; }
}

/* With room to spare, the notes are the shape of cards. */
.partners:not(:has(> :nth-child(3))) .notes > span { padding-block: 5px; }
