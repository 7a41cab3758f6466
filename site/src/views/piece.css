.piece { container-type: inline-size; inset-block: 18px 7px; border-radius: 4px; touch-action: pan-y }
.piece button {
  position: absolute;
  inset: 0;
  display: grid;
  place-content: center;
  min-height: 0;
  padding: 0;
  border-radius: inherit;
  background: none;
  color: inherit;
  cursor: grab;
  touch-action: inherit;
}
.piece :global(svg) { width: 12px; height: 12px }

.shift { inset-block: 5px 4px; z-index: 1; border-radius: 7px; background: var(--soft); color: var(--ink) }
.shift button { align-content: start }
.hours { font-size: 9.5px; line-height: 14px; letter-spacing: -0.02em; white-space: nowrap }

.phones { z-index: 2; background: var(--bold); color: var(--card) }
.rest { z-index: 3; background: var(--card); color: var(--ink); box-shadow: inset 0 0 0 1px var(--soft) }
.callback { z-index: 4; background: var(--foreground); color: var(--card) }

.backdrop { pointer-events: none }
.piece:hover { box-shadow: 0 0 0 1px var(--bold) }
.piece.chosen { box-shadow: 0 0 0 2px var(--primary) }
.piece.lifted { box-shadow: 0 0 0 1px var(--bold), 0 3px 10px #0005 }
.lifted button { cursor: grabbing }
.agreed-place { inset-block: 5px 4px; border: 1px dashed var(--bold); border-radius: 7px }

.bubble { position: absolute; bottom: calc(100% + 3px); left: 50%; translate: -50%; padding: 1px 6px; border-radius: 5px; background: var(--foreground); color: var(--card); font-size: 12px; white-space: nowrap }

.edge { position: absolute; inset-block: 0; width: 6px; cursor: ew-resize }
.edge:hover { border-radius: 3px; background: var(--ink) }
.edge-start { left: 0 }
.edge-end { right: 0 }

@container (width < 24px) { .edge, .hours { display: none } }
@container (width > 120px) { .hours { font-size: 11px; letter-spacing: 0 } }
@container (width < 14px) { .piece :global(svg) { display: none } }
@container (width < 50px) { .until { display: none } }
