.story { padding: 6px 10px 10px; border: 1px solid var(--followed); border-radius: 8px; font-size: 12px; background: var(--raised); }
header { display: flex; align-items: center; justify-content: space-between; margin-right: -6px; }

/* When the card is brought into view, its top border and its first few lines come too. */
header { scroll-margin: 16px 0 120px; }

h2, p, figure { margin: 0; }

.doing { display: flex; justify-content: space-between; gap: 6px; }
.change { margin-top: 4px; color: var(--yellow); }
.bargain { color: var(--green); }
.account { margin-top: 4px; font-size: 11px; font-variant-numeric: tabular-nums; color: var(--faint); }

ol { margin: 4px 0; padding-left: 18px; }
li { margin: 0; }
.done { color: var(--faint); text-decoration: line-through; }

figure svg { display: block; width: 100%; max-height: 110px; margin-top: 6px; border-radius: 4px; background: var(--night); }
figcaption { display: flex; gap: 12px; margin: 2px 0 0; font-size: 10px; }
polyline { fill: none; stroke: currentColor; stroke-linejoin: round; stroke-linecap: round; }
line { stroke: var(--faint); stroke-width: 0.5; opacity: 0.3; }
text { font-size: 10px; fill: var(--faint); }
.percents text { text-anchor: end; dominant-baseline: central; }
.hours text { text-anchor: middle; }
rect { fill: currentColor; opacity: 0.3; }
.planned { color: var(--faint); stroke-dasharray: 2 3; }
.lived { color: var(--followed); stroke-width: 2; }
.reserve { color: var(--red); }

/* Below the map there's little room, so the card goes first. */
@media (max-aspect-ratio: 1) { .story { order: -1; } }
