.help { width: min(52rem, 100vw - 24px); max-width: none; }
header { display: flex; align-items: center; justify-content: space-between; }
h2 { margin: 0; font-size: 1.5rem; }

.topics {
  display: grid;
  grid-template-columns: repeat(auto-fit, minmax(min(18rem, 100%), 1fr));
  gap: 18px 32px;
}

h3 { margin: 0 0 4px; color: var(--brass); font-size: 1.1rem; }
p { margin: 0; }

/* A third column keeps it all on a laptop's screen. */
@media (width >= 1040px) {
  .help { width: min(72rem, 100vw - 24px); }
  .topics > :global(dl) { grid-area: 2 / 3 / 4; }
}
