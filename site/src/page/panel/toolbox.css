.tools { display: grid; grid-template-columns: repeat(12, 1fr); gap: 4px; }

button {
  grid-column: span 3;
  display: flex;
  flex-direction: column;
  align-items: center;
  justify-content: center;
  gap: 2px;
  padding: 5px 0 3px;
  border-radius: 6px;
  font-size: 13px;
  background: var(--raised);
}

button:nth-child(-n + 3) { grid-column: span 4; }
button :global(svg) { flex: none; width: 16px; height: 16px; }
button:hover { background: var(--hovered); }
button[aria-pressed="true"] { font-weight: 600; color: var(--night); background: var(--sand); }

.hint { min-height: 2.7em; margin: -6px 0 -4px; font-size: 12px; line-height: 1.35; color: var(--faint); }
