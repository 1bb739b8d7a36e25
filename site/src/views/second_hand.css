button.link { margin-inline-start: auto; color: var(--brass); font-size: 0.8rem; }

.partners {
  display: grid;
  grid-template-columns: repeat(auto-fit, minmax(max(130px, 40%), 1fr));
  gap: 6px 8px;
  min-height: 92px;
}

.tile { grid-template-columns: minmax(0, 1fr); align-content: space-evenly; padding-block: 2px; }
.tile strong { white-space: nowrap; }
.tile .notes { gap: 3px; }
.tile .notes > span { background: var(--hand); color: #fffdf6; font-weight: 600; }
.tile[aria-pressed="true"] .notes > span { background: var(--ivory); color: var(--hand); }

@media (width < 360px) {
  .tile strong { font-size: 0.7rem; }
}

/* With room to spare, the notes are the shape of cards. */
.partners:not(:has(> :nth-child(3))) .notes > span { padding-block: 9px; }
