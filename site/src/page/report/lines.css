.none { margin: 0; font-size: 13px; color: var(--faint); }

ol { display: grid; grid-template-columns: repeat(auto-fill, minmax(min(220px, 100%), 1fr)); gap: 8px; margin: 0; padding: 0; list-style: none; }
li { container-type: inline-size; margin: 0; padding: 8px 12px; border-radius: 6px; background: var(--raised); }
header { display: flex; flex-wrap: wrap; align-items: baseline; justify-content: space-between; gap: 0 8px; margin-bottom: 4px; }
h4 { margin: 0; font: 600 14px var(--font-sans); color: var(--side, var(--sand)); }
.plugs { font-size: 12px; }

dl { display: flex; justify-content: space-between; gap: 0 8px; margin: 0; }
dl div { display: block; }
dt { font-size: 10px; font-weight: normal; color: var(--faint); }
dd { margin: 0; font-size: 15px; font-weight: 600; font-variant-numeric: tabular-nums; }

figure { margin: 12px 4px 16px 18px; }
svg { display: block; width: 100%; height: 64px; overflow: visible; background: var(--night); }
line { stroke: var(--faint); stroke-width: 0.5; opacity: 0.3; }
text { font-size: 10px; fill: var(--faint); }
.cars text { text-anchor: end; dominant-baseline: central; }
.hours text { text-anchor: middle; }
rect { fill: var(--side, var(--sand)); }

/* Two maps' cards stand side by side even on a phone. */
@container (max-width: 190px) {
  header, dl { display: block; }
  dl div { display: flex; align-items: baseline; justify-content: space-between; }
  dd { font-size: 13px; }
  .hours text:nth-of-type(even) { display: none; }
}
