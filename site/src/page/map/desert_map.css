.map { grid-area: map; position: relative; overflow: hidden; user-select: none; }
canvas { position: absolute; inset: 0; width: 100%; height: 100%; touch-action: none; }
canvas { cursor: crosshair; }
canvas:focus-visible { outline-offset: -3px; }
canvas.look { cursor: grab; }
.alert { position: absolute; inset: 1rem 1rem auto; }

.marker {
  width: 10px;
  height: 10px;
  border-radius: 50%;
  background: white;
  outline: 2px solid var(--night);
}
