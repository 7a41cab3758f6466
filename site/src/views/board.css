.board { border: 1px solid var(--border); border-radius: 14px; background: var(--card); overflow: clip }
header { display: flex; flex-wrap: wrap; align-items: center; justify-content: space-between; border-bottom: 1px solid var(--border) }
header :global([role=tablist]) { margin: 0; padding: 2px 14px 0; border: 0; box-shadow: none }
.scroller { overflow-x: auto; margin: 0; padding: 0 }
.lanes { position: relative; isolation: isolate; min-width: 800px; overflow: clip; user-select: none }
.heading { height: 38px; font-size: 12px }

/* The ruler lies over all the lanes, so that its lines run down the whole board. */
.ruler { position: absolute; inset: 0 0 0 var(--names); pointer-events: none }
.day, .hour { overflow: clip; text-indent: 4px }
.day { border-left: 1px solid color-mix(in srgb, var(--foreground) 20%, transparent); padding-top: 3px; font-size: 12px }
.hour {
  top: 21px;
  border-left: 1px solid color-mix(in srgb, var(--foreground) 5%, transparent);
  color: var(--muted-foreground);
  font-size: 10px;
}

.one-day { min-width: 0 }

@media (width < 640px) {
  header :global([role=tablist]) { flex: 1; justify-content: space-between; gap: 0; padding-inline: 10px }
  header :global([role=tab]) { font-size: 13px }
}
