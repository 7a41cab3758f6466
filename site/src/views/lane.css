.lane { border-top: 1px solid var(--border); background: var(--wash) }
.person { height: 44px; line-height: 1.2 }
.person b { color: var(--ink) }
.person small { color: var(--muted-foreground); font-size: 11px }
.skills { display: block }

.piece { container-type: inline-size; inset-block: 18px 7px; border-radius: 4px }
.piece button {
  position: absolute;
  inset: 0;
  display: grid;
  place-content: center;
  min-height: 0;
  padding: 0;
  border-radius: inherit;
  background: none;
  color: inherit;
}
.piece :global(svg) { width: 12px; height: 12px }

.shift { inset-block: 5px 4px; z-index: 1; border-radius: 7px; background: var(--soft); color: var(--ink) }
.shift button { align-content: start }
.hours { font-size: 9.5px; line-height: 14px; letter-spacing: -0.02em; white-space: nowrap }

.phones { z-index: 2; background: var(--bold); color: var(--card) }
.rest { z-index: 3; background: var(--card); color: var(--ink) }
.callback { z-index: 4; background: var(--foreground); color: var(--card) }

@container (width < 14px) { .piece :global(svg) { display: none } }
@container (width < 50px) { .hours { display: none } }
