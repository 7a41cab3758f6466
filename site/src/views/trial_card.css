/* The two cards are the same height, so that the list below doesn't jump when a trial begins. */
.panel { min-height: 122px; align-content: space-between }
.invitation { gap: 4px }
.invitation p { font-size: 13px }

.trial { position: sticky; top: 0; z-index: 10; gap: 6px; border: 1px dashed var(--primary); background: var(--selected) }
header, footer { display: flex; align-items: center; gap: 6px }
header h2 { display: flex; flex: 1; align-items: center; gap: 6px; color: var(--primary-text) }
.changes { overflow: hidden; font-size: 13px; text-overflow: ellipsis; white-space: nowrap }
footer button { flex: 1 }

@media (width < 1100px) {
  .panel { min-height: 0 }
  .trial { position: fixed; inset: auto 8px 8px; padding: 10px; box-shadow: 0 4px 24px #0004 }
}
