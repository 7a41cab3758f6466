.ribbon { width: 100%; height: auto; min-height: 21px; gap: 0; align-items: stretch; padding: 0; border-radius: 0; background: none; font-size: 12px }
.ribbon:last-child { min-height: 25px }
.ribbon:hover .title { text-decoration: underline }
.name { gap: 6px; align-items: start; line-height: 21px }
.name small { flex: none; width: 34px; color: var(--muted-foreground); font-size: 11px; line-height: inherit }
.title { overflow: hidden; text-overflow: ellipsis; white-space: nowrap }
.track { display: flex; align-items: start; align-self: start; min-height: 21px }
.clock { position: absolute; inset: 0 0 auto; height: 21px }

.thread { inset-block: 10px; background: repeating-linear-gradient(90deg, var(--bold) 0 2px, transparent 0 5px) }
.ticking, .held { inset-block: 4px; border-radius: 4px }
.ticking { background: var(--wash); box-shadow: inset 0 0 0 1px var(--soft) }
.held { background: color-mix(in srgb, var(--soft) 55%, var(--card)); box-shadow: inset 0 0 0 1px var(--bold) }
.work { inset-block: 8px; border-radius: 2px; background: var(--ink) }

.deadline { inset-block: 1px; z-index: 1; border-right: 3px solid var(--ink) }
.when, .caption {
  padding: 0 4px;
  border-radius: 4px;
  background: var(--wash);
  color: var(--ink);
  font-size: 10.5px;
  line-height: 15px;
}
.when { position: absolute; top: 2px; left: calc(100% + 5px); white-space: nowrap }
.when.inward { left: auto; right: 2px }
.caption { white-space: normal; text-align: start }

/* A caption goes under its ribbon, so that it hides none of the work. */
.later { margin: 18px 2px 1px auto; text-align: end }
.dated { margin: 20px 2px 1px }
.earlier { margin: 3px 2px; background: var(--warning-soft); color: var(--warning); font-weight: 700 }
.overdue .title { color: var(--warning); font-weight: 600 }

.late { --soft: color-mix(in srgb, var(--alarm) 40%, var(--card)); --bold: var(--alarm); --ink: var(--alarm) }
.late .title { color: var(--alarm); font-weight: 600 }
.late :is(.when, .caption) { background: var(--alarm); color: var(--card); font-weight: 700 }

.chosen .name { background: color-mix(in srgb, var(--soft) 45%, var(--wash)) }
.chosen .track { background: color-mix(in srgb, var(--soft) 30%, transparent) }

@media (width < 640px) {
  .when.past-middle { left: auto; right: 2px }
}
