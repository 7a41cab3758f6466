.chips { display: flex; gap: 2px }

button {
  display: grid;
  place-content: center;
  width: 20px;
  height: 20px;
  min-height: 0;
  padding: 0;
  border: 1px solid var(--soft);
  border-radius: 6px;
  background: var(--card);
  color: var(--ink);
  font-size: 10.5px;
  font-weight: 600;
}
button:hover { background: var(--soft) }
button[aria-pressed=true] { border-color: var(--ink); background: var(--ink); color: var(--card) }
