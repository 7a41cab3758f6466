/* The class `agent` gives the marks a lane's colors. Any hue would do, and this one is blue. */
.legend { --hue: 245 }
.legend { display: flex; flex-wrap: wrap; gap: 2px 16px; margin: 0; padding: 8px 14px; border-top: 1px solid var(--border); color: var(--muted-foreground); font-size: 11px }
li { display: flex; align-items: center; gap: 4px; margin: 0 }
i { width: 14px; height: 11px; border-radius: 3px }
.key-shift { background: var(--soft) }
.key-phones { background: var(--bold) }
.key-rest { border: solid var(--soft); border-width: 1px 4px }
.key-callback { width: 7px; background: var(--foreground) }
.key-handover { width: 6px; background: var(--handover); border: 1px solid #6b4a00 }
.key-ticking { background: color-mix(in srgb, var(--soft) 55%, var(--card)); border: 1px solid var(--bold) }
.key-paused { height: 1px; background: repeating-linear-gradient(90deg, var(--bold) 0 2px, transparent 0 4px) }
.key-work { height: 5px; background: var(--ink) }
.key-deadline { width: 3px; height: 14px; background: var(--ink) }
.hint { margin-left: auto }
