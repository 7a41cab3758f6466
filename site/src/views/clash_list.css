ul { display: grid; gap: 6px; margin: 0; padding: 0; list-style: none }
.clash, .overdue-ticket { margin: 0; border: 1px solid var(--border); border-radius: 10px }
.clash.open { border-color: var(--alarm); box-shadow: 0 0 0 1px var(--alarm) }

.summary { display: flex; align-items: center; gap: 10px; width: 100%; padding: 8px 10px; border-radius: inherit; text-align: start; white-space: normal }
.summary:hover { background: var(--muted) }
.text { display: grid; flex: 1; line-height: 1.3; overflow-wrap: anywhere }
.detail { color: var(--muted-foreground) }

.symbol { display: grid; flex: none; place-items: center; width: 30px; height: 30px; border-radius: 50%; background: var(--destructive-soft); color: var(--destructive) }
.overdue-ticket .symbol { background: var(--warning-soft); color: var(--warning) }

.all-clear { display: flex; align-items: center; gap: 12px; padding: 12px; border-radius: 10px; background: var(--success-soft); color: var(--success) }
.all-clear :global(svg) { flex: none; width: 26px; height: 26px }
