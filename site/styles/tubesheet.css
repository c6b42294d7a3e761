/* The drawing of a tubesheet, and its key. A tube's class sets its --paint, --ink and --rim. */
.tubesheet { display: block; user-select: none; }
.tubesheet text, .swatch text { text-anchor: middle; dominant-baseline: central; }

.flange { fill: #34434f; stroke: #566a79; stroke-width: 2; }
.plate { fill: #1a242c; stroke: #566a79; stroke-width: 5; }
.bolt { fill: #0e151a; stroke: #566a79; stroke-width: 1.5; }
.partition { stroke: #566a79; stroke-width: 6; }
.top-mark { fill: #dbe5ec; font-size: 15px; font-weight: 700; }
.row-number { fill: #93a5b3; font-size: 13px; }

.pass-label { fill: #10181e; font-size: 17px; font-weight: 700; }
.pass-label rect { fill: #dbe5ec; }
.pass-label.over { fill: white; }
.pass-label.over rect { fill: #d92b45; }

.cluster-outline path { stroke-linecap: round; }
.cluster-outline .edge { stroke: #f4f7fa; stroke-width: 40; }
.cluster-outline .inside { stroke: #1a242c; stroke-width: 35.5; }

.tube circle { fill: var(--paint); stroke: var(--rim, none); stroke-width: 2; }
.tube text { fill: var(--ink); font-size: 12.5px; font-weight: 600; }

.probe-mark { fill: none; stroke: #ff9de2; stroke-width: 3; }
.obstructed-mark { fill: white; }
.kept-mark { fill: white; stroke: #10181e; stroke-width: 1.5; }

.shade-0 { --paint: #21414f; --ink: #9dbcc8; }
.shade-1 { --paint: #225160; --ink: #abcbd4; }
.shade-2 { --paint: #236270; --ink: #c0dde2; }
.shade-3 { --paint: #26757b; --ink: #e2f3f3; }
.shade-4 { --paint: #3f9a88; --ink: #07201b; }
.shade-5 { --paint: #74b583; --ink: #0d2213; }
.shade-6 { --paint: #b4cc74; --ink: #1d2408; }
.shade-7 { --paint: #efd964; --ink: #2b2404; }
.shade-8 { --paint: #f7b047; --ink: #301d02; }
.shade-9 { --paint: #f5843c; --ink: #301402; }
.shade-10 { --paint: #d92b45; --ink: white; }

.verdict-sound { --paint: #236270; --ink: white; }
.verdict-watch { --paint: #efd964; --ink: #2b2404; }
.verdict-failing { --paint: #f5843c; --ink: #301402; }
.verdict-spent { --paint: #d92b45; --ink: white; }
.verdict-uninspected { --paint: #2b2447; --ink: #d5c6ff; --rim: #b79fff; }
.tube.verdict-uninspected circle { stroke-dasharray: 4.2 2.6; }
.tube:is(.verdict-watch, .verdict-failing, .verdict-spent, .verdict-uninspected) text { font-size: 17px; font-weight: 700; }
.obstructed { --paint: #6a4fc9; }

/* Over a reading or an obstruction, a plug is only a ring, so that still shows. */
.tube.planned { --rim: white; }
.tube.existing { --rim: #8e9ba6; }
.swatch:is(.planned, .existing) { --paint: transparent; }
.tube.plug.planned { --paint: white; --ink: #10181e; }
.tube.plug.existing { --paint: #8e9ba6; --ink: #0a0f13; }
.tube.plug text { font-size: 11.5px; font-weight: 700; }

.legend {
  display: flex;
  flex-wrap: wrap;
  justify-content: center;
  gap: 0.25rem 1rem;
  margin: 0;
  padding: 0;
  font-size: 0.8rem;
}

.legend li { display: flex; align-items: center; gap: 0.35rem; margin: 0; }
.swatch { width: 1.2rem; height: 1.2rem; }
.cluster-key { --paint: transparent; --rim: #f4f7fa; }
.ramp { display: flex; overflow: hidden; border-radius: 3px; }
.ramp i { width: 0.65rem; height: 0.75rem; background: var(--paint); }
