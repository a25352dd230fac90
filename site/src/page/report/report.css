h3 { margin: 22px 0 8px; font: 600 14px var(--font-sans); }
h3 small { display: block; text-wrap: pretty; font-size: 12px; font-weight: normal; color: var(--faint); }
.lead { margin: 0; font-size: 13px; color: var(--faint); }
.changed { margin: 12px 0 0; }

.totals { display: grid; grid-template-columns: repeat(auto-fit, minmax(250px, 1fr)); gap: 0 16px; }
.totals section { display: flex; flex-direction: column; }
dl { flex: 1; display: block; margin: 0; padding: 6px 12px; border-radius: 6px; background: var(--raised); }
dl div { display: flex; align-items: baseline; justify-content: space-between; gap: 8px; padding: 3px 0; }
dt { font-size: 13px; font-weight: normal; color: var(--ink, var(--faint)); }
dd { margin: 0; font-size: 18px; font-weight: 600; font-variant-numeric: tabular-nums; white-space: nowrap; }

.arrived { --ink: var(--green); }
.no_road { --ink: #c4a6ff; }
.out_of_range { --ink: #8fbbff; }
.long_lines { --ink: #f79dd9; }

/* There's a column for each map, in a color of its own. */
.sides { display: grid; grid-auto-flow: column; grid-auto-columns: minmax(0, 1fr); gap: 16px; }
.sides > :nth-child(2) { --side: var(--followed); }
.side { margin: 0 0 8px; padding-bottom: 4px; border-bottom: 2px solid; font-weight: 600; color: var(--side, var(--sand)); overflow-wrap: anywhere; }
.side small { display: block; font-size: 11px; font-weight: normal; color: var(--faint); }

.sentences { display: grid; gap: 6px; margin: 8px 0 0; padding: 14px 16px; border-radius: 6px; list-style: none; background: var(--raised); }
.sentences li { max-width: none; margin: 0; font: 17px/1.35 var(--font-heading); }

@media (max-width: 760px) {
  .sides { column-gap: 8px; }
  .sides.roomy { grid-auto-flow: row; grid-template-columns: 100%; }
}
