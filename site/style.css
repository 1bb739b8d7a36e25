@import "stet/look";

@palette { color: #e2b95b; gray: warm }

/* A card table, with a red deck for the main hand and a blue one for the second. */
:root {
  --felt: #123c30;
  --ivory: #f4ecd8;
  --ebony: #1b1917;
  --brass: #e2b95b;
  --red: #b5302b;
  --blue: #245c9e;
  --soft: #b9cbbf;
  --stage-top: 46px;
  --roll-left: 0px;
  --font-heading: "Iowan Old Style", "Palatino Linotype", Palatino, Georgia, "Liberation Serif", serif;
}

.piano dialog { background: var(--felt); color: var(--ivory); --border: #fff2; }
.piano dialog button:not(.primary, .order *) { background: #0004; }
.piano dialog kbd { color: var(--ivory); }

/* A notice covers no control. So it scrolls with the page, stands aside for a dialog, and gives way
   to three newer ones. A wide window has room for it beside the title. Stet's list has
   `position: fixed` in its style attribute, which only !important can override. */
.toasts { position: absolute !important; --toasts-inset: 10px auto auto calc(50vw - 19rem); }
.toast:nth-child(n + 4), dialog .toast { display: none; }

/* Elsewhere it lies on the cards, where three just fit. */
@media (width < 1280px) or (height < 500px) or (pointer: coarse) {
  .toasts { width: min(22rem, 100vw - 20px); --toasts-inset: 76px auto auto 10px; }
  .toast { width: auto; margin: 0 0 2px; padding-block: 1px; padding-right: 2px; font-size: 0.8rem; line-height: 1.15; }
  .toast button { height: 32px; min-height: 0; font-size: inherit; }

  @supports (anchor-name: --cards) {
    .decks { anchor-name: --cards; }

    .toasts {
      width: min(22rem, anchor-size(--cards width));
      --toasts-inset: anchor(--cards top) anchor(--cards right) auto auto;
    }
  }
}

/* These lie on the paper or the cards, which would take a press on an edge or a rounded corner. */
:is(.welcome, .toast) button { position: relative; }
:is(.welcome, .toast) button::before { content: ""; position: absolute; inset: -2px; }

.main-hand { --hand: var(--red); }
.second-hand { --hand: var(--blue); }

html { background: var(--felt); }

body {
  min-height: 100dvh;
  background: radial-gradient(120% 90% at 50% 25%, #1c5744, var(--felt) 60%, #0b281f);
  color: var(--ivory);
}

.piano {
  display: grid;
  grid-template-rows: auto 160px minmax(238px, 1fr) 36px auto;
  grid-template-columns: minmax(0, 1fr);
  gap: 16px;
  max-width: 1400px;
  min-height: min(100dvh, 1200px);
  margin: 0 auto;
  padding: 14px 24px 18px;
  background: none;
  color: var(--ivory);
}

/* :where lets a view's own styles override this. */
:where(.piano section) h2 { font: 600 0.9rem var(--font-sans); }
.piano section small { color: var(--soft); font-weight: 400; }

.table-top { display: flex; gap: 24px; }
.table-top > :last-child { flex: 1; }

.stage {
  display: flex;
  gap: 5px;
  overflow: hidden;
  border: 5px solid var(--ebony);
  border-radius: 12px;
  background: var(--ebony);
  box-shadow: 0 0 0 1px #e2b95b55, 0 12px 30px #0007;
}

.stage .pad { flex: 0 0 clamp(230px, 26%, 360px); }

.choices { display: grid; grid-template-columns: minmax(320px, 1fr) minmax(0, 2.7fr); gap: 12px 24px; }

.panel { display: grid; gap: 8px; align-content: start; min-width: 0; }

/* A header stays on one line, so that the keys above it don't move while they're being played. */
.panel > header { display: flex; align-items: baseline; gap: 0 10px; min-width: 0; height: 22px; white-space: nowrap; }
.panel > header h2 { flex: none; }
.panel > header small { overflow: hidden; text-overflow: ellipsis; }

/* A button that lies straight on the table. */
.on-felt { min-height: 0; border-color: #fff3; background: #0003; color: var(--ivory); touch-action: manipulation; }
.on-felt:enabled:not([aria-disabled="true"]):hover { background: #fff2; }

/* A deck that can be picked. */
.tile {
  display: grid;
  padding: 6px 8px;
  border-radius: 9px;
  background: var(--ivory);
  color: var(--ebony);
  text-align: start;
}

.tile strong { font-size: 0.8rem; line-height: 1.15; }
button.tile { box-shadow: 0 3px 8px #0005; cursor: pointer; }
button.tile:hover { background: #fffdf6; }
button.tile[aria-pressed="true"] { background: var(--hand); color: #fffdf6; box-shadow: 0 0 0 2px var(--ivory); }

.tile .notes { display: grid; grid-template-columns: repeat(6, minmax(0, 1fr)); gap: 1px; }
.tile .notes > span { border-radius: 3px; font-size: 0.72rem; line-height: 1.5; text-align: center; }
.tile .notes > .linked { background: var(--brass); color: var(--ebony); font-weight: 700; }

/* A laptop's short window gives up some of the cards' height. */
@media (height < 760px) and (width >= 700px) {
  .piano { grid-template-rows: auto 124px minmax(204px, 1fr) 36px auto; gap: 10px; padding-block: 8px 12px; }
}

@media (width < 1120px) {
  .choices { grid-template-columns: minmax(0, 1fr); }
  .choices > .next-deck { order: -1; }
}

/* On a narrow screen the pads go under the roll, where the thumbs are. */
@media (width < 900px) {
  .stage { display: grid; grid-template: minmax(0, 1fr) minmax(0, 1.1fr) / 1fr 1fr; }
  .stage > .roll { grid-area: 1 / 1 / 2 / 3; }
  .stage:not(:has(> :nth-child(3))) > .pad { grid-column: 1 / 3; }
  .piano { grid-template-rows: auto 140px minmax(448px, 1fr) 36px auto; }
}

/* A phone shows the cards, the keys and the offers together. The stage gets the height that the
   masthead, the cards and the offers leave, and the partners and the timeline are below the screen. */
@media (width < 700px) or (height < 500px) {
  .piano {
    grid-template-rows: auto 110px clamp(290px, 100svh - 316px, 440px) auto;
    gap: 6px;
    min-height: 0;
    padding: 6px 10px 16px;
  }

  .stage { grid-template-rows: minmax(0, 1fr) minmax(196px, 1.4fr); gap: 3px; border-width: 3px; }
  .roll { --stage-top: 24px; --roll-left: 54px; }
  .timeline { order: 1; }
  .table-top > .dial { display: none; }
  .panel > header small { font-size: 0.78rem; }
  .panel { gap: 4px; }

  /* A header always has two lines' room, so that a choice or a step moves nothing below it. */
  .panel > header { flex-wrap: wrap; align-content: center; height: 36px; white-space: normal; }
  .panel > header > * { margin-block: 0; line-height: 17px; }
}

/* On its side, it has the offers beside the cards, a pad at each end, and the dial further down. */
@media (width >= 560px) and (height < 500px) {
  .piano {
    position: relative;
    grid-template:
      "masthead masthead" auto
      "cards offers" 110px
      "stage stage" max(186px, 100svh - 168px)
      "partners dial" auto
      "timeline timeline" auto
      / minmax(0, 1fr) minmax(0, 1fr);
    column-gap: 16px;
  }

  .table-top, .choices { display: contents; }
  .masthead { grid-area: masthead; }
  .decks { grid-area: cards; }
  .next-deck { grid-area: offers; }
  .panel.second-hand { grid-area: partners; }
  .timeline { grid-area: timeline; }
  .table-top > .dial { display: block; grid-area: dial; justify-self: center; height: 140px; }
  .stage { display: flex; grid-area: stage; }
  .stage .pad { flex-basis: 32%; }
  .roll, .pad { --stage-top: 38px; --roll-left: 0px; }
}

@media (prefers-reduced-motion: reduce) {
  .piano * { animation: none !important; transition: none !important; }
}
