@import "stet/look";

@palette { color: #f0a860; gray: warm }

:root {
  --font-size: 14px;
  --font-heading: Georgia, "Times New Roman", serif;
  --night: #1f1823;
  --raised: #2e2533;
  --hovered: #43364a;
  --button-fill: #4b3d53;
  --rim: #5a4a5e;
  --cream: #fbefdc;
  --sand: #f6bd7c;
  --faint: #bfaeb0;
  --green: #5be588;
  --yellow: #ffd426;
  --followed: #4fe3ff;
  --red: #ff6a5c;
}

html, body { height: 100%; margin: 0; overflow: hidden; background: var(--night); }

main {
  display: grid;
  grid-template: "map panel" 100dvh / minmax(0, 1fr) 296px;
  color: var(--cream);
  background: var(--night);
}

/* On a phone that's upright, the panel goes below the map. */
@media (max-aspect-ratio: 1) {
  main { height: 100dvh; grid-template: "map" min(100vw, 62dvh) "panel" minmax(0, 1fr) / 100%; }
}

/* A toast is narrow enough to fit over the panel. On a small phone it can cover the tools. */
.toasts { max-width: 272px; }

h2 { margin: 0 0 8px; font: 600 14px var(--font-sans); }
h2 small { font-size: 11px; font-weight: normal; color: var(--faint); }

/* A question's focus starts at a button, which mustn't scroll its title away in a low window. */
.confirm-buttons { position: sticky; bottom: 0; background: inherit; }

dl.shortcuts { display: block; columns: 2; }

/* The reports' tables are dense, so that they fit a phone, or half of a comparison. */
.figures table { font-size: 13px; font-variant-numeric: tabular-nums; }
.figures :is(th, td) { height: auto; padding: 4px 8px; white-space: normal; }
.figures th * { white-space: normal; }
.figures th button { height: auto; line-height: 1.2; }
.figures th:not(:first-child) * { text-align: right; }

@media (max-width: 600px) {
  .figures table { font-size: 12px; }
  .figures :is(th, td) { padding: 4px; }
  .figures th svg { display: none; }
}
