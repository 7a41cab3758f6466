.leave-table { --background: var(--card); padding: 14px }
.leave-table :global(thead th:not(:first-child, :last-child)) { text-align: center }
.leave-table > p { margin: 0 0 10px }
.leave-table :global(td) { padding: 4px }
.who { display: flex; align-items: center; gap: 8px }

.cost {
  display: grid;
  place-content: center;
  width: 100%;
  min-width: 112px;
  height: 64px;
  padding: 4px 8px;
  border-radius: 9px;
  background: var(--risk-soft);
  color: var(--risk);
  font-size: 13px;
  line-height: 1.25;
  text-align: center;
  white-space: normal;
  contain: inline-size;
}
.cost:hover { box-shadow: inset 0 0 0 2px }
.cost[aria-pressed=true] { background: var(--primary); color: var(--primary-foreground); font-weight: 700 }
