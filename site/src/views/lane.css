.lane { border-top: 1px solid var(--border); background: var(--wash) }
.person { height: 46px; line-height: 1.2 }
.person b { color: var(--ink) }
.person small { color: var(--muted-foreground); font-size: 11px }
.person p { display: flex; align-items: baseline; gap: 5px; margin: 2px 0 0; white-space: nowrap }

.leave {
  inset-block: 2px;
  z-index: 6;
  overflow: clip;
  border: 1px dashed var(--bold);
  border-radius: 8px;
  background: repeating-linear-gradient(135deg, var(--wash) 0 4px, color-mix(in srgb, var(--card) 70%, transparent) 0 8px);
  pointer-events: none;
}
.leave b { display: flex; align-items: center; justify-content: center; gap: 3px; background: var(--soft); color: var(--ink); font-size: 11px; line-height: 15px; white-space: nowrap }

.piece { container-type: inline-size; inset-block: 18px 7px; border-radius: 4px }
.piece button {
  position: absolute;
  inset: 0;
  display: grid;
  place-content: center;
  min-height: 0;
  padding: 0;
  border-radius: inherit;
  background: none;
  color: inherit;
}
.piece :global(svg) { width: 12px; height: 12px }

.shift { inset-block: 5px 4px; z-index: 1; border-radius: 7px; background: var(--soft); color: var(--ink) }
.shift button { align-content: start }
.hours { font-size: 9.5px; line-height: 14px; letter-spacing: -0.02em; white-space: nowrap }

.phones { z-index: 2; background: var(--bold); color: var(--card) }
.rest { z-index: 3; background: var(--card); color: var(--ink) }
.callback { z-index: 4; background: var(--foreground); color: var(--card) }

@container (width < 14px) { .piece :global(svg) { display: none } }
@container (width < 50px) { .hours { display: none } }
