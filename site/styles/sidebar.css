/* The results beside the map. */
.sidebar {
  display: grid;
  grid-template-columns: repeat(auto-fit, minmax(min(20rem, 100%), 1fr));
  align-content: start;
  align-items: start;
  gap: 1.25rem 2rem;
  padding: 1rem;
}

@media (min-width: 1051px) {
  .sidebar { contain: size; overflow-y: auto; }
}

.sidebar h2 { font-size: 1rem; }
.sidebar header { display: flex; align-items: center; justify-content: space-between; gap: 0.5rem; }
.sidebar small { color: var(--muted-foreground); }

.findings {
  --tone: light-dark(#a8480a, #f7b047);
  padding: 0.7rem 0.85rem;
  border: 1px solid color-mix(in srgb, var(--tone) 35%, transparent);
  border-radius: var(--radius);
  background: color-mix(in srgb, var(--tone) 7%, transparent);
}

.findings.ready { --tone: light-dark(#14703f, #6fd39a); }
.findings.accepted { --tone: light-dark(#5f3dc4, #c3b0ff); overflow-wrap: anywhere; }
.findings h2 svg { flex: none; }
.findings h2 { display: flex; align-items: center; gap: 0.4rem; color: var(--tone); }
.findings ul { margin: 0; padding: 0; }
.findings button { flex: none; }

.findings :is(li, p) {
  display: flex;
  align-items: center;
  justify-content: space-between;
  gap: 0.75rem;
  margin: 0.4rem 0 0;
  font-size: 0.85rem;
  line-height: 1.3;
}

.passes { display: grid; gap: 0.55rem; }
.passes .legend { justify-content: start; color: var(--muted-foreground); font-size: 0.75rem; }
.passes .legend i { width: 0.7rem; height: 0.7rem; }
.passes .legend .bar-limit { width: 2px; }

.gauge { display: grid; grid-template-columns: 3.6rem 1fr 3.4rem; align-items: center; }
.gauge h3 { font-size: 0.875rem; }
.gauge strong { text-align: right; }
.gauge.over :is(h3, strong) { color: light-dark(#c21f39, #ff8093); }
.gauge.over .bar-plugged { background: #d92b45; }
.gauge:last-of-type { padding-top: 0.55rem; border-top: 1px solid var(--border); }

.gauge p {
  display: flex;
  grid-column: 1 / -1;
  justify-content: space-between;
  color: var(--muted-foreground);
  font-size: 0.8rem;
}

.bar { position: relative; display: flex; height: 0.65rem; background: var(--border); }
.bar i { transition: width 0.2s; }
.bar .bar-limit { position: absolute; inset-block: -3px; width: 2px; }
.bar-plugged { background: light-dark(#34434f, #c5d2db); }
.bar-condemned { background: #f5843c; }
.bar-uninspected { background: repeating-linear-gradient(135deg, #8b6be8 0 2px, #d5c6ff 2px 4px); }
.bar-limit { background: var(--foreground); }

.inspector {
  display: grid;
  gap: 0.5rem;
  padding: 0.75rem 0.85rem;
  border: 1px solid var(--border);
  border-radius: var(--radius);
  background: var(--card);
}

.inspector h2 small { font-weight: 400; }
.inspector ol { display: grid; gap: 0.35rem; margin: 0; padding-left: 1.2rem; }
.tube-fields { display: grid; grid-template-columns: 1fr 1fr 1.5fr; align-items: start; gap: 0.5rem; }
.tube-fields > div { min-width: 0; }
.tube-fields label { gap: 0.15rem; min-width: 0; font-size: 0.8rem; }
.obstructed-box, .obstructed-box label { display: flex; align-items: center; gap: 0.5rem; font-size: 0.8rem; }
.obstructed-box small { margin: 0; font-size: inherit; }

.figures { display: flex; justify-content: space-between; gap: 0.5rem; margin: 0; }
.figures dt { color: var(--muted-foreground); font-size: 0.75rem; font-weight: 400; }
.figures dd { margin: 0; font-weight: 600; }

.verdict-badge {
  padding: 0.1rem 0.6rem;
  border-radius: 1rem;
  color: var(--ink);
  background: var(--paint);
  font-size: 0.8rem;
  font-weight: 600;
  white-space: nowrap;
}

.wear-chart { width: 100%; fill: var(--muted-foreground); font-size: 11.5px; }
.wear-chart .past-limit { fill: #d92b45; fill-opacity: 0.12; }
.wear-chart .axis { stroke: var(--muted-foreground); }
.wear-chart .history { fill: none; stroke: var(--primary-text); stroke-width: 2.5; }
.wear-chart .projection { stroke: var(--primary-text); stroke-width: 2.5; stroke-dasharray: 6 4; }
.wear-chart :is(circle, .reading) { fill: var(--foreground); }
