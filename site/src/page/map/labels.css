.tethers { position: absolute; inset: 0; width: 100%; height: 100%; pointer-events: none; }
.tethers path { stroke: var(--cream); stroke-width: 1.5; stroke-linecap: round; filter: drop-shadow(0 0 1px var(--night)); }

/* label_layout.stet has the most room that a name or a sign can take. */
.town {
  --halo: #3a1c14;
  font: bold 15px var(--font-heading);
  letter-spacing: 0.04em;
  color: #fffaf0;
  text-shadow: 0 0 2px var(--halo), 0 0 3px var(--halo), 0 1px 2px var(--halo), 0 0 9px var(--halo);
}

.sign {
  display: grid;
  margin: 0;
  padding: 2px 6px;
  border-radius: 5px;
  font-size: 12px;
  line-height: 1.15;
  font-variant-numeric: tabular-nums;
  text-align: center;
  background: color-mix(in srgb, var(--night) 85%, transparent);
}

.sign span { font-size: 10px; }
.clear b { color: var(--green); }
.busy b { color: var(--yellow); }
.jammed { color: white; background: rgb(190 30 30 / 0.92); }

/* The map has this class when it's seen from far away. */
:global(.far) .town { font-size: 10px; }
:global(.far) .sign { padding: 0 3px; font-size: 9px; }
:global(.far) .sign span { display: none; }
