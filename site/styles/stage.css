/* The dark panel that holds the map and its controls. */
.stage {
  display: grid;
  grid-template: auto minmax(0, 1fr) / minmax(0, 1fr);
  height: calc(100dvh - var(--bar-height));
  min-height: 38rem;
  color: var(--foreground);
  background: radial-gradient(circle at 58% 50%, #1b2730, #0c1217 75%);
}

.stage [role="tablist"] { margin: 0; padding: 0.25rem 1rem 0; }

.stage-body {
  container-type: inline-size;
  display: grid;
  grid-template: minmax(0, 1fr) auto / 13rem minmax(0, 1fr);
  margin: 0;
  padding: 0;
}

.controls {
  display: flex;
  flex-direction: column;
  grid-row: span 2;
  gap: 1.1rem;
  padding: 1rem;
  overflow-y: auto;
}

.controls > div { display: grid; align-content: start; gap: 0.35rem; }
.controls small { color: var(--muted-foreground); }
.controls .segmented { display: flex; width: 100%; }
.controls .segmented button { flex: 1; padding-inline: 0.25rem; }

.controls h2 {
  color: var(--muted-foreground);
  font-size: 0.7rem;
  letter-spacing: 0.08em;
  text-transform: uppercase;
}

.caption p { font-size: 1.5rem; font-weight: 600; line-height: 1.1; }
.ends { margin-top: auto; }

.controls .tools { gap: 0.15rem; }
.tools h2 { padding-bottom: 0.2rem; }
.tools button { justify-content: start; }
.tools button[aria-pressed="true"] { color: white; background: #0f7c8a; }

.quick-losses { display: grid; grid-template-columns: repeat(4, 1fr); gap: 0.25rem; }
.quick-losses [aria-pressed="true"] { box-shadow: 0 0 0 2px white; }

.quick-losses button {
  padding: 0.25rem 0;
  border-radius: 5px;
  color: var(--ink);
  background: var(--paint);
  font-weight: 600;
  text-align: center;
}

#map.has-brush { cursor: crosshair; touch-action: none; }
#map .footprint { fill: none; stroke: white; stroke-width: 1.5; }
#map .selection { fill: none; stroke: #4de3ff; stroke-width: 4; }
#map .map-tag { fill: white; font-size: 17px; font-weight: 700; }
#map .map-tag rect { fill: #05090c; stroke: #93a5b3; }
#map .cluster-name { font-size: 11px; }
#map :is(.footprint, .selection, .map-tag) { pointer-events: none; }

/* The map has to stay square, since the pointer is placed by its width and height. */
.map-frame { container-type: size; }
.map-frame .zoomable-frame { border: 0; background: none; }
#map { width: min(100cqw, 100cqh); height: min(100cqw, 100cqh); margin: auto; outline: none; }
#map:focus-visible .flange { stroke: #4de3ff; }

/* The key's entries come and go with the marks. Its height goes only by the window's width, and
   has room for them all, so that the map never moves under the pointer. */
.stage .legend {
  --lines: 3;
  align-content: start;
  height: calc(var(--lines) * 1.45rem + 0.8rem);
  padding: 0.25rem 1rem 0.75rem;
  overflow-y: auto;
}

@container (min-width: 48rem) {
  .stage .legend { --lines: 2; }
}

@container (min-width: 73rem) {
  .stage .legend { --lines: 1; }
}

@media (max-width: 700px) {
  .stage { height: auto; min-height: 0; }
  .stage [role="tab"] { flex: 1; height: auto; padding: 0.4rem 0; white-space: normal; }
  .stage-body { display: flex; flex-direction: column; }
  .map-frame { order: -2; aspect-ratio: 1; }
  .stage .legend { order: -1; height: auto; }
  .tools { grid-template-columns: 1fr 1fr; }
  .tools h2 { grid-column: span 2; }
}
