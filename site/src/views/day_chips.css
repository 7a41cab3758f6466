.chips { display: flex; gap: 2px }

button {
  display: grid;
  place-content: center;
  width: 20px;
  height: 20px;
  min-height: 0;
  padding: 0;
  border: 1px solid color-mix(in srgb, var(--risk) 35%, transparent);
  border-radius: 5px;
  background: var(--risk-soft);
  color: var(--risk);
  font-size: 10.5px;
  font-weight: 600;
}
button:hover { border-color: currentColor }
button.risk-clear { border-color: currentColor; border-radius: 50% }
button[aria-pressed=true] { border-color: var(--ink); background: var(--ink); color: var(--card) }
