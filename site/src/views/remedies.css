.remedies { display: grid; gap: 4px; padding: 0 10px 10px }
h3 { margin: 6px 0 2px; padding-top: 8px; border-top: 1px solid var(--border); font-size: 13px }
h3:first-child { margin-top: 0 }

.offer { display: grid; grid-template-columns: auto 1fr; gap: 2px 9px; padding: 8px; border: 1px solid var(--soft); border-radius: 9px; background: var(--wash); line-height: 1.3 }
.offer > :global(:not(.avatar)) { grid-column: 2 }
.offer :global(.avatar) { grid-row: span 3 }
.offer :global(label) { display: flex; flex-wrap: wrap; align-items: center; gap: 2px 8px; margin-top: 4px }
.offer :global(select) { width: auto }
.offer :global(small) { color: var(--muted-foreground) }
.offer button { justify-self: start; margin-top: 4px; border-color: transparent; background: var(--ink); color: var(--card) }

.refusal { color: var(--muted-foreground); font-size: 12px; line-height: 1.25 }
.remedies .stuck { margin-top: 4px; padding: 8px; border-radius: 8px; background: var(--warning-soft); color: var(--warning); font-size: 13px }
