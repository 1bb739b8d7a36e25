.arrange { width: min(58rem, 100vw - 24px); max-width: none; }
p { margin: 14px 0 8px; color: var(--soft); }

.order { display: grid; grid-template-columns: repeat(12, minmax(0, 1fr)); gap: 6px; }

.order :global(li) {
  display: flex;
  flex-direction: column-reverse;
  align-items: center;
  gap: 2px;
  padding: 0;
  border: 0;
  background: none;
}

.slot { width: 100%; height: 90px; }

.famous { display: grid; grid-template-columns: repeat(auto-fit, minmax(9rem, 1fr)); gap: 8px; }
.famous button { flex-direction: column; gap: 0; height: auto; padding: 8px; }
.famous button[aria-pressed="true"] { box-shadow: 0 0 0 2px var(--brass); }

footer { display: flex; justify-content: end; gap: 8px; margin-top: 20px; }

@media (width < 720px) {
  .order { grid-template-columns: repeat(6, minmax(0, 1fr)); }
  .slot { height: 64px; }
}
