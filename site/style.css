@import "stet/look";

@palette { color: #ffb81c }

:root {
  --indigo: #191538;
  --cream: #fff3d9;
  --marigold: #ffc013;
  --font-heading: Georgia, "Times New Roman", serif;
}

html, body { background: var(--indigo) }

/* The page is as wide as it can be with its controls still in the window. */
main {
  display: grid;
  grid-template-columns: 1fr auto;
  gap: 8px 10px;
  width: min(100%, max(62rem, (100dvh - 14.5rem) * 1280 / 680));
  margin: 0 auto;
  padding: 10px 16px;
  background: none;
  color: var(--cream);
}

main > * { grid-column: 1 / -1; min-width: 0 }
main > hgroup { grid-column: 1 }
h1 { margin: 0; font-size: 1.7rem; line-height: 1.1; color: var(--marigold) }
hgroup p { margin: 0; font-size: 0.85rem; color: #cfc6e6 }

.settings { grid-area: 1 / 2; --gap: 4px }
.settings label { display: flex; align-items: center; gap: 8px; white-space: nowrap }
.settings input { width: 4.5rem; background: #ffffff12 }

/* A swipe on the picture doesn't scroll. So wherever it's scrolled to, it leaves 44 pixels of the
   window above or below it, or else at each side. */
.scene {
  --shape: 1280 / 680;
  position: relative;
  justify-self: center;
  width: min(100%, max((100svh - 88px) * var(--shape), min((100svh - 44px) * var(--shape), 100% - 88px)));
  aspect-ratio: var(--shape);
  overflow: hidden;
  border-radius: 14px;
  background: #f6d9a8;
  user-select: none;
}

.scene > canvas, .buyers { position: absolute; width: 100%; max-width: none; height: 100% }

/* She stands just beyond the mat's far edge, in the part of the stage that a phone shows. */
.buyer {
  position: absolute;
  left: calc(100% * 850 / 1280);
  top: calc(100% * 164 / 680);
  width: calc(100% * 150 / 1280);
  height: calc(100% * 360 / 680);
  transform-origin: 50% 97%;
}

.buyer.next { animation: step-up 1s 0.5s ease-out backwards, sway 0.25s 0.5s 4 alternate }
.buyer.leaving { animation: walk-off 2.4s linear forwards, sway 0.25s 10 alternate }

@keyframes step-up { from { opacity: 0; translate: -70% -12%; scale: 0.5 } 40% { opacity: 1 } }
@keyframes walk-off { to { translate: 300% 0 } }
@keyframes sway { from { rotate: -1.2deg } to { rotate: 1.2deg } }


.cloth { touch-action: none }
.cloth.can-grab { cursor: grab }
.cloth.holding { cursor: grabbing }

.caption {
  position: absolute;
  top: 12px;
  right: 12px;
  max-width: calc(100% - 24px);
  padding: 6px 14px;
  border-radius: 10px;
  background: #191538e0;
  font-size: 0.9rem;
  pointer-events: none;
}

.caption.refusal { outline: 2px solid var(--marigold); color: var(--marigold); font-weight: 600 }
.caption:is(.at-top, .at-bottom) {
  position: fixed;
  z-index: 1;
  inset-inline: 12px;
  width: fit-content;
  margin-inline: auto;
  background: var(--indigo);
}

.caption.at-bottom { top: auto; bottom: 12px }
.caption p { margin: 0 }
.force { display: grid; grid-template-columns: 7.5rem 9rem; align-items: center; font-variant-numeric: tabular-nums }

.till { display: flex; flex-wrap: wrap; align-items: center; justify-content: space-between; gap: 6px 16px }
.till .row { --gap: 8px }
.order { display: flex; flex: 1 1 13rem; align-items: center; gap: 8px }
.order .swatch { width: 34px; height: 34px }
.order p { display: grid; margin: 0; line-height: 1.2 }
.order small { font-size: 0.75rem; color: #cfc6e6 }
.order strong { color: var(--marigold) }
.order .summary small { font-size: 0.85rem; color: var(--cream) }
.figures { display: flex; gap: 4px 18px; margin: 0; font-variant-numeric: tabular-nums; white-space: nowrap }
.figures div { display: grid; min-width: 4.6rem; line-height: 1.2 }
.figures dt { font-size: 0.75rem; color: #cfc6e6 }
.figures dd { margin: 0; font-weight: 600 }

.moves { display: flex; flex-wrap: wrap; justify-content: space-between; gap: 8px; --gap: 8px }
:is(.till, .moves) .row button { border-color: #ffffff2e; background: #ffffff12; color: var(--cream) }
.moves .row button.primary { background: var(--marigold); color: var(--indigo) }
.moves .segmented { background: #ffffff12 }
.moves :is(.row, .segmented) button[aria-pressed="true"] { background: var(--cream); color: var(--indigo) }

.bolts { display: grid; grid-template-columns: repeat(4, minmax(0, 1fr)); gap: 8px }

.bolt {
  display: flex;
  align-items: center;
  gap: 10px;
  padding: 6px 10px 6px 6px;
  border: 2px solid transparent;
  border-radius: 12px;
  background: #ffffff0d;
  text-align: start;
}

.bolt:hover { background: #ffffff1c }
.bolt[aria-pressed="true"] { border-color: var(--marigold) }
.bolt small { color: #cfc6e6; font-variant-numeric: tabular-nums }
.count { line-height: 1.1 }
.sold { white-space: nowrap }
.swatch { flex: none; width: 62px; height: 62px; border-radius: 7px }
.about { display: grid; flex: 1; gap: 3px; min-width: 0; margin-block: -4px }
.name { display: grid; line-height: 1.15 }
.bar { display: block; height: 5px; overflow: hidden; border-radius: 3px; background: #ffffff24 }
.bar span { display: block; height: 100% }

@media (max-width: 56rem) {
  main { padding: 10px }
  h1 { font-size: 1.45rem }
  .settings { grid-area: auto / 1 / auto / -1 }
  .bolts { grid-template-columns: repeat(2, minmax(0, 1fr)) }
  .bolt { gap: 6px; padding: 5px; font-size: 0.8rem }
  .swatch { width: 40px; height: 40px }
  .about { margin-block: 0 }
  .name small { display: none }
}

/* A phone that's upright shows just 880 of the stage's 1280 pixels, so that the cloth is big enough
   to hold. That's the mat, which runs from 226 to 1040, and a fingertip to spare at each end. */
@media (max-width: 36rem) {
  .caption { top: 6px; right: 6px; padding: 3px 8px; font-size: 0.72rem }
  .scene { --shape: 880 / 680 }
  .moves .row, .moves .segmented, .moves button, .till > *, .till button { flex: auto }
  .till .row { --gap: 4px }
  .till .row button { padding-inline: 4px }
  .figures { justify-content: space-between }
  .moves .row button { min-width: 30% }
  .scene > canvas, .buyers { left: calc(-100% * 193 / 880); width: calc(100% * 1280 / 880) }
}
