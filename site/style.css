@import "stet/look";
@palette { color: #d9a648; gray: cool }

:root { --smoke: rgb(9 20 24 / 0.78); --ink: #ece7d8; --faint: #a9b8b4; --brass: #f0c46c; }

html, body { margin: 0; height: 100%; overflow: hidden; color: var(--ink); background: #0c1c20; }
canvas { position: fixed; inset: 0; width: 100%; height: 100%; touch-action: none; cursor: crosshair; }
canvas.using-hand { cursor: grab; }
canvas.using-hand:active { cursor: grabbing; }
canvas.using-lid { cursor: ns-resize; }

.apology { position: fixed; inset: 45% 0 auto; text-align: center; }
.toasts { --toasts-inset: 1rem auto auto 1rem; }

.toolbar { position: fixed; inset: auto 6px 10px; display: grid; justify-items: center; gap: 8px; pointer-events: none; user-select: none; }
.toolbar button { pointer-events: auto; }
.hint { display: flex; flex-wrap: wrap; gap: 6px; align-items: center; justify-content: center; margin: 0; padding: 4px 14px; border-radius: 16px; font-size: 14px; text-align: center; background: var(--smoke); }
.trays { display: flex; flex-wrap: wrap; justify-content: center; gap: 6px 10px; }
.tray { display: flex; padding: 4px; border-radius: 14px; background: var(--smoke); }
.tray button { flex-direction: column; gap: 3px; width: clamp(40px, 5.8vw, 58px); height: 52px; padding: 0; border-radius: 10px; font-size: 11.5px; color: var(--ink); }
.tray svg { width: 20px; height: 20px; }
.tray button[aria-pressed=true] { color: #20180a; background: var(--brass); }
