/* The dialogs' forms. */
dialog.setup { width: 52rem; max-width: calc(100vw - 1rem); }
.setup form { gap: 0.7rem; max-width: none; }
.setup h3 { padding-top: 0.7rem; border-top: 1px solid var(--border); font-size: 1rem; }
.setup h3 small { color: var(--muted-foreground); font-weight: 400; }
.setup textarea { min-height: 3rem; }
.setup footer { position: sticky; bottom: -1.5rem; margin-bottom: -1.5rem; padding-block: 0.7rem; background: var(--popover); }
.setup footer p { flex: 1 1 12rem; align-self: center; margin: 0; }

.import textarea { min-height: 7rem; max-height: 14rem; }

.field-row { display: grid; grid-template-columns: repeat(auto-fit, minmax(9rem, 1fr)); gap: 0.7rem; }

.layout-fields { display: grid; gap: 0.7rem 1.5rem; }
.layout-fields figure { display: grid; place-content: center; gap: 0.4rem; margin: 0; text-align: center; }
.layout-fields svg { width: 11rem; }
.layout-fields path { stroke: #6dbcc4; stroke-width: 26; stroke-linecap: round; }
.layout-fields path.even { stroke: #b4c0c9; }

.layout-fields text {
  fill: #10181e;
  stroke: white;
  stroke-width: 0.2em;
  paint-order: stroke;
  font-weight: 700;
  text-anchor: middle;
  dominant-baseline: central;
}

@media (min-width: 701px) {
  .layout-fields { grid-template-columns: 1fr 11rem; }
  .layout-fields figure { grid-area: 1 / 2 / span 3; }
}
