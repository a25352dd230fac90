.doors { display: grid; grid-template-columns: repeat(3, 1fr); gap: 4px; }

.doors button {
  display: grid;
  justify-items: center;
  gap: 3px;
  padding: 7px 0 6px;
  border: 1px solid #5a4a5e;
  border-radius: 6px;
  font-size: 12px;
}

.doors button :global(svg) { width: 17px; height: 17px; color: var(--sand); }
.doors button:hover { background: #43364a; }
