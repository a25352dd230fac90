.panel {
  grid-area: panel;
  display: flex;
  flex-direction: column;
  gap: 14px;
  padding: 16px;
  overflow-y: auto;
}

h1 { margin: 0; font-size: 16px; line-height: 1.2; color: var(--sand); }

header, .clock { display: flex; align-items: center; justify-content: space-between; }
time { font-size: 15px; font-weight: 600; font-variant-numeric: tabular-nums; }

.tally { display: grid; grid-template-columns: repeat(12, 1fr); gap: 4px; margin: 0; }
.tally div:nth-child(-n + 3) { grid-column: span 4; }
.tally div { grid-column: span 3; padding: 5px 0; border-radius: 6px; text-align: center; background: var(--raised); }
dt { font-size: 10px; font-weight: normal; color: var(--faint); }
dd { margin: 0; font-size: 18px; font-weight: 600; font-variant-numeric: tabular-nums; }

.crowds { display: flex; align-items: center; gap: 12px; }
.crowds input { flex: 1; min-width: 0; }

.panel > :global(*) { flex: none; }
