.inspector { position: relative; scroll-margin-top: 132px }
.dismiss { position: absolute; top: 10px; right: 10px }
h2 { padding-right: 28px; overflow-wrap: anywhere }

dl { display: grid; grid-template-columns: auto 1fr; gap: 2px 10px; margin: 0; font-size: 13px }
dt { color: var(--muted-foreground) }
dd { margin: 0 }

.outlook { padding: 8px 10px; border-radius: 8px; background: var(--success-soft); color: var(--success); font-size: 13px }
.outlook.late { background: var(--destructive-soft); color: var(--destructive) }
.outlook.overdue { background: var(--warning-soft); color: var(--warning) }
footer { display: flex; gap: 6px }
