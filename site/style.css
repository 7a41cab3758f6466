@import "stet/look";

@palette { color: #5b4bd6; gray: warm }

:root {
  --font-size: 14px;
  --radius: 10px;
  --paper: light-dark(#faf6ef, #171514);
  --alarm: light-dark(#d61f3a, #ff6b7d);
  --handover: #ffd21f;
  --names: 226px;
}

html, body { background: var(--paper) }

/* Each agent has a hue, from which all the colors of their lane follow. */
.asha { --hue: 60 }
.ravi { --hue: 190 }
.ines { --hue: 345 }
.tomas { --hue: 140 }
.marta { --hue: 300 }
.noor { --hue: 245 }
.leo { --hue: 98 }

.agent {
  --wash: light-dark(oklch(0.98 0.017 var(--hue)), oklch(0.235 0.02 var(--hue)));
  --soft: light-dark(oklch(0.87 0.1 var(--hue)), oklch(0.45 0.085 var(--hue)));
  --bold: light-dark(oklch(0.58 0.14 var(--hue)), oklch(0.76 0.13 var(--hue)));
  --ink: light-dark(oklch(0.34 0.08 var(--hue)), oklch(0.94 0.04 var(--hue)));
}

.agent .avatar { background: var(--soft); color: var(--ink); font-weight: 700 }

.risk-clear { --risk: var(--success); --risk-soft: var(--success-soft) }
.risk-phones { --risk: var(--warning); --risk-soft: var(--warning-soft) }
.risk-promises { --risk: var(--destructive); --risk-soft: var(--destructive-soft) }

.page { max-width: 2000px; margin: auto; padding: 0 20px 32px }

main { display: grid; grid-template-columns: minmax(0, 1fr) 330px; align-items: start; gap: 14px }
aside { position: sticky; top: 10px; display: grid; gap: 10px; max-height: calc(100dvh - 84px); overflow-y: auto }

.panel { display: grid; grid-template-columns: minmax(0, 1fr); gap: 8px; padding: 14px; border: 1px solid var(--border); border-radius: 14px; background: var(--card); outline: none }
.panel h2 { margin: 0; font-size: 1.1rem }
.panel p { margin: 0 }
.pair { display: grid; grid-template-columns: 1fr 1fr; align-items: start; gap: 8px }
.whole-row { grid-column: 1 / -1 }

/* The board is made of lines. Each has a name on the left, and a track on which bars are laid. */
.line { display: grid; grid-template-columns: var(--names) 1fr }
.track { position: relative }
.bar { position: absolute; inset-block: 0 }

.name {
  position: sticky;
  left: 0;
  z-index: 9;
  display: flex;
  align-items: center;
  gap: 8px;
  min-width: 0;
  padding: 0 8px 0 14px;
  background: var(--wash, var(--card));
  box-shadow: inset 4px 0 var(--bold, transparent);
}

@media (width < 1100px) {
  .page { padding: 0 8px 120px }
  main { grid-template-columns: minmax(0, 1fr) }
  aside { position: static; max-height: none }
  .toasts { --toasts-inset: auto 8px 124px auto }
}

@media (width < 640px) {
  :root { --names: 126px }
  .name { padding: 0 4px 0 10px }
}

/* A high-contrast theme drops shadows and gradients, and any fill that isn't one of its own colors.
   So each mark is drawn again here, in one rule with its key in the legend. */
@media (forced-colors: active) {
  .board .legend i { border: 0 }
  .board .bar:is(.piece, .handover) button { border: 0; color: inherit }

  .board :is(.bar.shift, .bar.turn, .legend .key-shift) { border: 1px solid CanvasText }
  .board :is(.bar.phones, .legend .key-phones) { background: Highlight; color: HighlightText }
  .board :is(.bar.rest, .legend .key-rest) { border: 1px dashed CanvasText }
  .board :is(.bar.callback, .legend .key-callback) { background: CanvasText; color: Canvas }
  .board :is(.bar.handover, .legend .key-handover) { border: 1px solid CanvasText; background: Mark; color: MarkText }

  .board .bar.ticking { border: 1px solid GrayText }
  .board :is(.bar.held, .legend .key-ticking) { border: 2px solid LinkText }
  .board :is(.bar.thread, .legend .key-paused) { border-top: 2px dotted LinkText }
  .board :is(.bar.work, .legend .key-work) { background: LinkText }
  .board :is(.bar.deadline, .legend .key-deadline) { border-right: 3px solid CanvasText }

  .board :is(.bar.chosen, .ribbon.chosen .title) { outline: 2px solid Highlight; outline-offset: 1px }
}
