.phone-line { height: 36px; border-top: 1px solid var(--border) }
.name :global(svg) { width: 32px }
.turn { container-type: inline-size; inset-block: 9px 7px; background: var(--soft); color: var(--ink); font-size: 11px; font-weight: 600; line-height: 19px; text-align: center; border-radius: 3px }

@container (width < 44px) { .full { display: none } }
@container (width >= 44px) or (width < 10px) { .initial { display: none } }
