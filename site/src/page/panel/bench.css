.bench { --secondary: var(--button-fill); --muted: var(--night); }
.doors { display: grid; grid-template-columns: repeat(3, 1fr); gap: 4px; }

.doors button {
  display: grid;
  justify-items: center;
  gap: 3px;
  padding: 7px 0 6px;
  border: 1px solid var(--rim);
  border-radius: 6px;
  font-size: 12px;
}

.doors button :global(svg) { width: 17px; height: 17px; color: var(--sand); }
.doors button:hover { background: var(--hovered); }

.trial { display: flex; align-items: center; gap: 10px; margin-top: 4px; padding: 7px 7px 7px 10px; border-radius: 6px; background: var(--raised); }
.trial div { flex: 1; min-width: 0; }
.trial p { margin: 0; font-size: 12px; line-height: 1.3; color: var(--cream); overflow-wrap: anywhere; }
.trial b { display: block; font-size: 10px; font-weight: normal; color: var(--faint); }
.trial span { display: block; }
.trial progress { display: block; width: 100%; height: 5px; margin-top: 5px; }
.trial button { flex: none; }
