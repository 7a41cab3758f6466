button { display: grid; place-content: center; background: var(--risk-soft); color: var(--risk) }

.day-chip {
  width: 20px;
  height: 20px;
  min-height: 0;
  padding: 0;
  border: 1px solid color-mix(in srgb, var(--risk) 35%, transparent);
  border-radius: 5px;
  font-size: 10.5px;
  font-weight: 600;
}
.day-chip:hover { border-color: currentColor }
.day-chip.risk-clear { border-color: currentColor; border-radius: 50% }
.day-chip[aria-pressed=true] { border-color: var(--ink); background: var(--ink); color: var(--card) }

.cost {
  width: 100%;
  min-width: 112px;
  height: 64px;
  padding: 4px 8px;
  border-radius: 9px;
  font-size: 13px;
  line-height: 1.25;
  text-align: center;
  white-space: normal;
  contain: inline-size;
}
.cost:hover { box-shadow: inset 0 0 0 2px }
.cost[aria-pressed=true] { background: var(--primary); color: var(--primary-foreground); font-weight: 700 }
