.help { width: min(52rem, 100vw - 24px); max-width: none; }
header { display: flex; align-items: center; justify-content: space-between; }
h2 { margin: 0; font-size: 1.5rem; }

.topics { columns: 18rem; column-gap: 28px; }
.topics > div { margin-bottom: 12px; }
.topics > :global(dl) { break-inside: avoid; }
.topics :global(dl > div) { padding-block: 2px; }

h3 { margin: 0 0 4px; color: var(--brass); font-size: 1.1rem; break-after: avoid; }
p { margin: 0; }

/* A third column keeps it all on a laptop's screen. */
@media (width >= 1040px) {
  .help { width: min(72rem, 100vw - 24px); }
}
