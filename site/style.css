@import "stet/look";

@palette { color: #0b7a75; gray: warm }

:root {
  color-scheme: light;
  --paper: #fbf4e4;
  --panel: #fffdf7;
  --edge: #e4d6b8;
  --ink: #2b2622;
  --faint: #6f6353;
  --lure: #0b7a75;
  --danger: #c2372b;
  --radius: 10px;
  --font-heading: "Iowan Old Style", "Palatino Linotype", Palatino, Georgia, serif;
  --font-letters: ui-monospace, Menlo, Consolas, "DejaVu Sans Mono", monospace;
}

:root, body, .game, .maker { background: var(--paper); color: var(--ink) }

/* The beach is as large as it can be while the whole game still fits in the window. */
.game {
  --room-for-the-rest: 132px;
  --beach-width: max(340px, (100dvh - var(--room-for-the-rest)) * 1000 / 730);
  display: grid;
  grid-template-columns: minmax(0, var(--beach-width)) 320px;
  grid-template-areas: "header header" "stage side" "turns side" "keys side";
  grid-template-rows: auto auto auto 1fr;
  justify-content: center;
  gap: 10px 18px;
  padding: 12px 18px;
  min-height: 100dvh;
  outline: none;
}

.game > header { grid-area: header; display: flex; align-items: center; gap: 6px }
.game h1 { margin: 0; font-size: 1.7rem; white-space: nowrap }
.trial { flex: 1; min-width: 0; overflow: hidden; color: var(--lure); text-overflow: ellipsis }
.tagline { margin: 6px 12px 0; color: var(--faint); font: italic 1.05rem var(--font-heading) }
.beach { flex: 0 1 auto; min-width: 0; margin-inline-start: auto }
.beach span { overflow: hidden; text-overflow: ellipsis; white-space: nowrap }

.stage {
  grid-area: stage;
  position: relative;
  aspect-ratio: 1000 / 730;
  container-type: inline-size;
  overflow: hidden;
  border-radius: 16px;
  background: #f0d9a8;
  box-shadow: 0 2px 14px rgb(96 66 28 / 0.22);
}

.stage canvas { position: absolute; inset: 0; width: 100%; height: 100% }

.side { grid-area: side; display: flex; flex-direction: column; gap: 10px }
.tip { margin: 0 4px; color: var(--faint); font: italic 1.05rem / 1.35 var(--font-heading) }
.actions { display: flex; gap: 8px }
.actions button { flex: 1 }

/* A small dialog about one beach. */
.beach-dialog {
  display: grid;
  gap: 10px;
  width: min(380px, 100vw - 24px);
  background: var(--paper);
}

.beach-dialog > * { margin: 0; font-size: 1rem; overflow-wrap: anywhere }
.beach-dialog h2 { font: 700 1.6rem / 1.2 var(--font-heading) }
.beach-dialog > button { min-height: 40px }

/* Notices keep to the room that views/notices.stet finds, and scroll if there are too many for it.
   The toasts have a height of their own in their style attribute. */
.toasts, #notices {
  --toasts-inset: var(--room-inset);
  inset: var(--room-inset);
  max-width: var(--room-width);
  max-height: var(--room-height) !important;
  overflow-y: auto;
}

.toasts { margin-left: auto }
.toast { box-shadow: none }
.toast:first-child { margin-top: 0 }

/* Buttons that would be gray take the color of the sand. */
.game, .maker, dialog { --secondary: #f0e3c4 }
.tip.hint { color: var(--lure); font-weight: 700 }

@media (pointer: coarse) {
  .game { --room-for-the-rest: 280px }
}

@media (max-width: 1100px), (max-height: 600px), (pointer: coarse) {
  .tagline { display: none }
}

/* A phone on its side has the beach on the left, and the words and the keys on the right. The page
   doesn't scroll, since that would take the fox out of sight. The words and the turns do. */
@media (orientation: landscape) and ((max-height: 500px) or (max-width: 680px)) {
  .game {
    --beach-width: calc((100dvh - 80px) * 1000 / 730);
    grid-template-columns: minmax(0, var(--beach-width)) clamp(290px, 50vw, 420px);
    grid-template-areas: "header header" "stage side" "stage keys";
    grid-template-rows: auto minmax(0, 1fr) auto;
    gap: 4px 10px;
    padding: 4px 10px;
    height: 100dvh;
  }

  .stage { align-self: start }
  .side { overflow-y: auto }

  /* A hint goes by its button, which the player may have scrolled down to. */
  .tip.hint, .actions { order: 1 }

  /* The turns take what's left below the beach, which is 73% as high as it's wide. */
  .game > .turns { grid-area: stage; margin-top: calc(73% + 4px); overflow-y: auto }
}

@media (max-width: 820px) and (orientation: portrait) {
  .game {
    grid-template-columns: minmax(0, 1fr);
    grid-template-areas: "header" "stage" "side" "turns" "keys";
    grid-template-rows: auto auto auto auto 1fr;
    gap: 5px;
    padding: 4px 6px 0;
  }

  /* The beach leaves room for the header, his guess and the keys. */
  .stage { width: min(100%, max(240px, (100dvh - 232px) * 1000 / 730)); justify-self: center }
}

@media (max-width: 820px), (max-height: 500px) {
  .game h1 { font-size: min(1.15rem, 5.2vw) }
  .game > header { gap: 2px }
  .game :is(header, .actions) > button { min-height: 32px; height: 32px }
  .stage { border-radius: 10px }
  .side { gap: 5px }
  .tip, .toast, #notices p { font-size: 0.88rem; line-height: 1.2 }
}

@media (max-width: 560px) {
  .beach span { display: none }

  /* The way back is kept small, so that the heading has room to say that it's a trial. */
  .trial + button { padding-inline: 8px; font-size: 0.85rem }
  .trial + button svg { display: none }
}
