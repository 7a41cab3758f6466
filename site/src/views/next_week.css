.next-week { display: flex; align-items: center; gap: 8px }

/* The note keeps its width, so that the board doesn't jump when a trial begins. */
.next-week small { width: 10em; line-height: 1.2 }

h2 { outline: none }
section { margin-top: 14px }
h3 { margin: 0 0 4px; font-size: 1rem }
ul { display: grid; gap: 4px; margin: 0; padding: 0; list-style: none }
li { display: grid; margin: 0; line-height: 1.3; overflow-wrap: anywhere }

.carried li, .warnings li { padding: 6px 10px; border-radius: 8px; background: var(--muted) }
.carried .overdue { background: var(--warning-soft); color: var(--warning) }
.warnings li { background: var(--destructive-soft); color: var(--destructive) }
.closed ul { grid-template-columns: 1fr 1fr; gap: 2px 10px; color: var(--muted-foreground); font-size: 12px }

footer { display: flex; justify-content: end; gap: 8px; margin-top: 16px }
