@import "stet/look";
@palette { color: #d9a648; gray: cool }

:root { --smoke: rgb(9 20 24 / 0.78); --ink: #ece7d8; --faint: #a9b8b4; --brass: #f0c46c; --beside-label: 246px; }

html, body { margin: 0; height: 100%; overflow: hidden; color: var(--ink); background: #0c1c20; }
canvas { position: fixed; inset: 0; width: 100%; height: 100%; touch-action: none; cursor: crosshair; }
canvas.using-hand { cursor: grab; }
canvas.using-hand:active { cursor: grabbing; }
canvas.using-lid { cursor: ns-resize; }

/* The ring stands in for the pointer while the keyboard is in use. */
.aim { position: fixed; z-index: 1; display: none; width: 22px; height: 22px; translate: -50% -50%; border: 2px solid var(--brass); border-radius: 50%; box-shadow: 0 0 0 2px var(--smoke); pointer-events: none; }
canvas:focus-visible + .aim { display: block; }
.aim span { position: absolute; bottom: 28px; left: 50%; translate: -50%; padding: 2px 8px; border-radius: 10px; font-size: 12px; white-space: nowrap; background: var(--smoke); }

.apology { position: fixed; inset: 45% 0 auto; text-align: center; }
.toasts { --toasts-inset: 1rem auto auto 1rem; max-width: calc(100vw - var(--beside-label) - 12px); }

.toolbar { position: fixed; inset: auto 6px 10px; display: grid; justify-items: center; gap: 8px; pointer-events: none; user-select: none; }
.toolbar button { pointer-events: auto; }
.hint { display: flex; flex-wrap: wrap; gap: 6px; align-items: center; justify-content: center; margin: 0; padding: 4px 14px; border-radius: 16px; font-size: 14px; text-align: center; background: var(--smoke); }
.trays { display: flex; flex-wrap: wrap; justify-content: center; gap: 6px 10px; }
.tray { display: flex; padding: 4px; border-radius: 14px; background: var(--smoke); }
.tray button { flex-direction: column; gap: 3px; width: min(5.8vw, 58px); min-width: fit-content; height: 52px; padding: 0 2px; border-radius: 10px; font-size: 11.5px; color: var(--ink); }
.tray svg { width: 20px; height: 20px; }
.tray button[aria-pressed=true] { color: #20180a; background: var(--brass); }

.comparison { max-width: 100%; padding: 4px 6px; border: 0; border-radius: 14px; overflow: visible; background: var(--smoke); }
.comparison table { width: auto; min-width: 0; table-layout: auto; font-size: 13px; font-variant-numeric: tabular-nums; background: none; }
.comparison :is(th, td) { width: auto; height: auto; padding: 2px 10px; border: 0; font-size: inherit; line-height: 1.3; white-space: nowrap; color: inherit; background: none; box-shadow: none; }
.comparison th { font-weight: 400; color: var(--faint); }
.comparison tr { height: auto; background: none; }
.comparison tr:has([aria-current=true]), .name-tag.picked { color: #20180a; background: var(--brass); }
.name-tag { position: fixed; translate: -50% 2px; padding: 0 6px; border-radius: 7px; font-size: 11px; line-height: 14px; white-space: nowrap; background: var(--smoke); pointer-events: none; user-select: none; }

.label { position: fixed; inset: 12px 12px auto auto; display: grid; gap: 12px; width: 228px; padding: 14px; border-radius: 14px; font-size: 13px; font-variant-numeric: tabular-nums; background: var(--smoke); pointer-events: none; transition: opacity 0.4s; }
.label.faded { opacity: 0.15; }
.label :is(h1, p, dl, dd) { margin: 0; }
.label h1 { font: italic 21px/1.2 Georgia, serif; color: var(--brass); }
.choices { display: flex; flex-wrap: wrap; gap: 4px; }
.choices :is(select, button) { min-height: 28px; height: 28px; font-size: 12px; pointer-events: auto; }
.choices select { width: 60px; padding: 0 18px 0 6px; background-position: right 12px center, right 7px center; }
.choices select + select { flex: 1 1 130px; }
.choices div { display: flex; flex: 1 1 200px; gap: 4px; }
.choices button { flex: auto; padding: 0 6px; }
.conditions, .state, .ends { font-size: 12px; color: var(--faint); }
.state.open { color: var(--brass); }
.water { display: block; }
.water div, .census p { display: flex; justify-content: space-between; }
.water dt { font: inherit; color: inherit; }
.water div:last-child { margin-top: 3px; padding-top: 3px; border-top: 1px solid #fff3; font-weight: 600; }
.moisture { position: relative; height: 5px; margin: 1px 0 5px; border-radius: 3px; background: #fff2; }
.moisture span { position: absolute; inset-block: 0; border-radius: 3px; }
.kind-moss { background: #b4c93a; }
.kind-fern { background: #3fb873; }
.kind-mushroom { background: #f0703c; }

@media (max-width: 659px) {
  .hint { gap: 4px; padding-inline: 6px; font-size: 12px; line-height: 1.3; }
  .trays { gap: 4px 6px; }
  .hint button { padding-inline: 8px; }
  .tray button { font-size: 10.5px; }
}

/* The trays take two rows if one would be cramped, unless the window is too low for that. */
@media (max-width: 559px), (max-width: 635px) and (min-height: 360px) {
  .tray button { width: min(42px, 11.5vmin); }
}

@media (max-height: 640px) {
  .label { top: 6px; gap: 6px; padding-block: 8px; }
  .toolbar { bottom: 6px; gap: 4px; }
  .tray button { height: 46px; }
}

@media (max-height: 640px), (max-aspect-ratio: 1) {
  .label { line-height: 1.3; }
}

/* In a low or a tall window, the label has two columns. */
@media (max-height: 479px), (max-aspect-ratio: 1) {
  :root { --beside-label: 306px; }
  .label { inset: 6px 6px auto auto; grid-template-columns: 1fr 1fr; gap: 4px 16px; width: 300px; padding: 6px 12px; }
  .readings { display: contents; }
  .census { grid-area: 2 / 2; }
  .label header, .state, .choices { grid-column: 1 / -1; }
  .choices { order: 1; }
  .moisture { margin-bottom: 2px; }

  /* Two toasts fit above the label's controls, or beside them. */
  .toasts { --toasts-inset: 4px auto auto 6px; gap: 0; width: 340px; padding: 0; }
  .toast { min-height: 0; margin: 0 0 2px; padding-block: 2px; font-size: 13px; }
  .toast button { min-height: 26px; height: 26px; }
}

/* In a tall window, it goes across the top. */
@media (max-aspect-ratio: 1) {
  :root { --beside-label: 0px; }
  .label { left: 6px; width: auto; }
}

@media (max-width: 799px), (max-height: 640px) {
  .comparison { margin-right: max(0px, var(--beside-label) - 6px); }
  .comparison table { font-size: 12px; }
  .comparison :is(th, td) { padding: 0 4px; }
}

/* A short phone has no space for both the picked jar's figures and the table. */
@media (max-aspect-ratio: 1) and (max-height: 640px) {
  .shows-room :is(.water, .census) { display: none; }
}

@media (max-width: 559px) { .hint span { flex-basis: 100%; } }
/* On a phone held sideways, a toast stops short of the jar on the shelf. */
@media (max-height: 479px) {
  .toasts { pointer-events: none; }
  .toast { width: fit-content; pointer-events: auto; }
}

@media (max-height: 359px) { .label h1 { display: none; } }
