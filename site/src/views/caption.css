.welcome {
  position: absolute;
  inset: 0 0 0 var(--roll-left);
  display: grid;
  place-content: center;
  justify-items: center;
  gap: 10px;
  padding: 12px 36px;
  background: radial-gradient(closest-side, #f5eedb 35%, transparent);
  pointer-events: none;
  text-align: center;
}

.welcome p { max-width: 27em; margin: 0; color: #554a2e; text-wrap: balance; }
.welcome button { margin-top: 4px; pointer-events: auto; }
.welcome span { display: inline-block; }
.welcome b { color: var(--red); }

.welcome p:first-child {
  color: var(--ebony);
  font: italic clamp(1.15rem, 2.4vw, 1.9rem) / 1.15 var(--font-heading);
}

.time, .replacing {
  position: absolute;
  inset: 10px 10px auto auto;
  margin: 0;
  padding: 2px 10px;
  border-radius: 1em;
  background: var(--ebony);
  color: var(--ivory);
  font-size: 0.75rem;
  font-variant-numeric: tabular-nums;
}

.replacing { top: 4px; background: var(--brass); color: var(--ebony); font-weight: 600; pointer-events: none; }

@media (width < 700px) or (height < 500px) {
  .replacing { inset: 2px 4px auto auto; padding: 1px 6px; font-size: 0.7rem; }
  .welcome { gap: 3px; padding: 2px 20px 2px 4px; font-size: 0.72rem; line-height: 1.25; }
  .welcome p:first-child { font-size: min(0.95rem, 3.6vw); }
  .welcome button { height: 32px; min-height: 0; margin-top: 2px; padding-block: 0; }
}

/* On a phone's side, these go under the tap buttons. */
@media (width >= 560px) and (height < 500px) {
  .welcome, .time, .replacing { top: calc(var(--stage-top) + 2px); }
}
