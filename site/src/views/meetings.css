.handover { container-type: inline-size; inset-block: 16px 3px; z-index: 5; border-radius: 3px; background: var(--handover); box-shadow: 0 0 0 1px #6b4a00 }
button { position: absolute; inset: 0; display: grid; place-content: center; min-height: 0; padding: 0; background: none; color: #3d2a00 }
button :global(svg) { width: 12px; height: 12px }
@container (width < 14px) { button :global(svg) { display: none } }

.offered { inset-block: 2px 1px; z-index: 6; border-radius: 3px; outline: 2px dashed var(--success); background: color-mix(in srgb, var(--handover) 40%, transparent); pointer-events: none }
