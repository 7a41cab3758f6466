.lane { border-top: 1px solid var(--border); background: var(--wash) }
.person { height: 46px; line-height: 1.2 }
.person b { color: var(--ink) }
.person small { color: var(--muted-foreground); font-size: 11px }
.person p { display: flex; align-items: baseline; gap: 5px; margin: 2px 0 0; white-space: nowrap }
.chips { display: flex; gap: 2px }

.leave {
  inset-block: 2px;
  z-index: 6;
  overflow: clip;
  border: 1px dashed var(--bold);
  border-radius: 8px;
  background: repeating-linear-gradient(135deg, var(--wash) 0 4px, color-mix(in srgb, var(--card) 70%, transparent) 0 8px);
  pointer-events: none;
}
.leave b { display: flex; align-items: center; justify-content: center; gap: 3px; background: var(--soft); color: var(--ink); font-size: 11px; line-height: 15px; white-space: nowrap }

@media (width < 640px) {
  .person :global(.avatar), .person small { display: none }
}
