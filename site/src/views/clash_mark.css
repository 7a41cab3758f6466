.clash-mark { inset-block: auto 4px; z-index: 7; height: 25px; border-radius: 4px; outline: 2px solid var(--alarm); pointer-events: none }
.chosen { box-shadow: 0 0 0 8px color-mix(in srgb, var(--alarm) 25%, transparent) }

button {
  position: absolute;
  top: -7px;
  left: calc(100% - 1px);
  display: grid;
  place-content: center;
  width: 16px;
  height: 16px;
  min-height: 0;
  padding: 0;
  border-radius: 50%;
  background: var(--alarm);
  color: var(--card);
  font-size: 11px;
  font-weight: 800;
  pointer-events: auto;
}
