/* The printed sheets. They're meant to survive a black and white copier.
   rules/paper.stet goes by the margins here, and by the sizes of type in tubesheet.css. */
@page {
  margin: 7mm 12mm 12mm;

  @bottom-right {
    content: "Page " counter(page) " of " counter(pages);
    padding-top: 1.5mm;
    color: black;
    font: 9pt sans-serif;
    vertical-align: top;
  }
}

@media screen {
  .app:not(.previewing) .printout, .previewing .workbench { display: none; }
  .running-head { display: none; }
  .printout { padding: 1.5rem; overflow-x: auto; background: #46535d; }
  .paper-warning { max-width: 210mm; margin: 0 auto 1.5rem; background: #fff4e0; }

  .sheet {
    width: 210mm;
    margin: 0 auto 1.5rem;
    padding: 12mm;
    box-shadow: 0 4px 18px rgb(0 0 0 / 0.4);
  }
}

@media print {
  .top-bar, .workbench, .toasts, .paper-warning, .sheet .notice, .app dialog { display: none; }

  /* A table's header is repeated on each page. Unlike a margin, it makes room for a long tag, and
     can't be turned off in the print dialog. */
  .printout { display: table; width: 100%; table-layout: fixed; }
  .running-head { display: table-header-group; break-inside: avoid; }
  .running-head p { margin: 0 0 1.5mm; color: black; font: bold 9pt / 3.5mm var(--font-sans); text-align: right; }
  .running-head, .title-block { overflow-wrap: anywhere; }

  .sheet + .sheet { break-before: page; }
  .sheet :is(tr, .signatures) { break-inside: avoid; }

  /* The two maps look alike, so each has to fit on the page that says which end it is. */
  .sheet .tubesheet { max-height: calc(100vh - 60mm); }
  .probe-sheet .sheet .tubesheet { max-height: calc(100vh - 74mm); }
  .printout .sheet > .notice + * { margin-top: 0; }
}

.sheet { color: black; background: white; font-size: 10pt; }
.printout .sheet > * + * { margin-top: 4mm; }
.sheet h3 { font-size: 12pt; break-after: avoid; }
.sheet table { width: 100%; }
.sheet table :is(th, td) { height: auto; padding: 0.8mm 2mm; color: black; font-size: 9.5pt; }
.sheet tr { --row-background: white; }
.sheet :is(.plugging-list, .probe-table) td:first-child { font-weight: 700; }
.tick-box { display: block; width: 3.6mm; height: 3.6mm; border: 1px solid black; }
.reading-box { display: block; width: 30mm; height: 6mm; border: 1px solid black; }
.printout p.notice { font-size: 13pt; font-weight: 700; line-height: 4.5mm; text-align: right; }
.probe-sheet .legend { column-gap: 2mm; }
.bearings { overflow-wrap: anywhere; }
.numbers { font-size: 9pt; }

.title-block {
  display: flex;
  align-items: end;
  justify-content: space-between;
  gap: 5mm;
  padding-bottom: 2mm;
  border-bottom: 2px solid black;
}

.title-block h2 { font-size: 22pt; }
.title-block > p { flex: none; font-size: 9pt; text-align: right; }

.signatures { display: flex; gap: 8mm; padding-top: 10mm; font-size: 8pt; }
.signatures span { flex: 1; border-top: 1px solid black; }

.sheet .tubesheet { width: 100%; }
.sheet :is(.flange, .plate, .bolt, .pass-label rect) { fill: white; stroke: black; stroke-width: 1.5; }
.sheet .pass-label.over rect { fill: white; }
.sheet .partition { stroke: black; stroke-width: 3; }
.sheet :is(.top-mark, .row-number, .pass-label.over) { fill: black; }
.sheet .tube { --paint: white; --ink: black; --rim: #777; }
.sheet .tube circle { stroke-width: 1; }
.sheet .tube:is(.verdict-failing, .verdict-spent) { --paint: #ffd9c7; --rim: black; }
.sheet .tube.verdict-uninspected { --rim: black; }
.sheet .probe-mark { stroke: black; stroke-width: 3.5; }
.sheet .tube.plug.planned { --paint: black; --ink: white; --rim: black; }
.sheet .tube.plug.existing { --paint: #c4c4c4; --ink: black; --rim: black; }
