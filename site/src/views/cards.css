.decks {
  position: relative;
  display: grid;
  gap: 6px;
  grid-auto-rows: minmax(0, 1fr);
  min-width: 0;
}

.deck {
  display: grid;
  grid-template-rows: auto minmax(0, 1fr);
  gap: 10px;
}

.decks:has(.second-hand) .deck { gap: 6px; }

h2 {
  display: flex;
  align-items: baseline;
  gap: 0.7em;
  white-space: nowrap;
}

/* The buttons that raise and lower the deck come before its name, where that can't move them. */
@media (width >= 700px) and (height >= 500px) {
  .main-hand h2 { padding-inline-start: 78px; }
}

h2 span { font-weight: 400; }
h2 small { margin-inline-start: auto; font-variant-numeric: tabular-nums; }

ol {
  display: flex;
  gap: min(0.8vw, 10px);
  margin: 0;
  padding: 0;
  list-style: none;
  cursor: pointer;
  touch-action: none;
  user-select: none;
}

li {
  flex: 1;
  min-width: 0;
  perspective: 500px;
  transition: translate 0.12s;
}

li:nth-child(7) { margin-inline-start: min(1.6vw, 22px); }
li.next, li.aimed { translate: 0 -5px; }
li.next .note-card, li.aimed .note-card { outline: 2px solid var(--brass); outline-offset: 1px; }

.note-card {
  container-type: size;
  position: relative;
  display: grid;
  place-items: center;
  align-content: space-evenly;
  height: 100%;
  border-radius: min(0.9vw, 9px);
  background: linear-gradient(160deg, #fffdf6, var(--ivory));
  color: var(--ebony);
  box-shadow: 0 1px 0 #0006, 0 5px 10px #0005;
}

.note-card.ebony {
  background: linear-gradient(160deg, #3a3632, var(--ebony) 70%);
  color: var(--ivory);
  box-shadow: inset 0 0 0 1px #fff3, 0 5px 10px #0005;
}

b {
  font: 600 min(52cqw, 52cqh, 2.3rem) / 1 var(--font-heading);
  letter-spacing: -0.04em;
}

svg { width: 68cqw; }
rect { fill: #fffdf6; stroke: #8a8170; stroke-width: 0.07; }
rect.black { fill: var(--ebony); stroke: none; }
rect.marked { fill: var(--hand); }

@media (width < 380px) or (height < 500px) {
  h2 { font-size: 0.75rem; }
}

@media (width < 700px) or (height < 500px) {
  h2, h2 small { line-height: 1; }
  h2 small { font-size: 0.9em; }
}

/* On a phone's side, the cards have only half of the width. */
@media (height < 500px) {
  ol { gap: 3px; }
  li .note-card { border-radius: 4px; }
  li.dealt .note-card { --edge: 1.5px; }
}

@container (height < 76px) or (width < 44px) {
  svg { display: none; }
}

/* A dealt card shows its back, with its note still on it in small. */
li.dealt .note-card {
  background:
    repeating-linear-gradient(45deg, #fff2 0 1px, transparent 1px 7px),
    repeating-linear-gradient(-45deg, #fff2 0 1px, transparent 1px 7px),
    var(--hand);
  color: var(--ivory);
  box-shadow: inset 0 0 0 var(--edge, min(0.35vw, 4px)) var(--ivory), 0 2px 4px #0005;
  animation: turn-down 0.25s ease-out;
}

li.dealt svg { display: none; }

li.dealt b {
  padding: 0.25em 0.1em;
  min-width: 1.5em;
  border-radius: 1em;
  background: var(--hand);
  font-size: min(44cqw, 44cqh, 1.15rem);
  text-align: center;
}

/* A card that's edge on would catch presses from all over the window, so its place takes them. */
li .note-card { pointer-events: none; }

li:not(.dealt) .note-card { animation: turn-up 0.3s calc(var(--position) * 25ms) ease-out backwards; }

@keyframes turn-down { from { transform: rotateY(90deg); } }
@keyframes turn-up { from { transform: rotateY(-90deg); } }
