.leave-table { --background: var(--card); padding: 14px }
.leave-table :global(thead th:not(:first-child, :last-child)) { text-align: center }
.leave-table > p { margin: 0 0 10px }
.leave-table :global(td) { padding: 4px }
.who { display: flex; align-items: center; gap: 8px }
