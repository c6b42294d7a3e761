// How much of each pass and the bundle has been probed. The screen and the printout both use this.
import fields
import extra/data_table { column }
import ../rules/coverage { Coverage }
import ../rules/review { Review }
import ./tables { whole_list }

data Row { part: Text, probed: Text, percent: Text, standing: Text }
Row is fields.Fields

fn row_of(part: Str, coverage: Coverage, standing: Str) -> Row {
  Row {
    part,
    probed: "{coverage.probed} of {coverage.total()}",
    percent: coverage.percent().map(it => "{it}%") else "—",
    standing,
  }
}

// The least is for each pass, so the bundle has no standing of its own.
fn rows_of(review: Review) -> List<Row> {
  review.passes.map(
    pass => row_of(
      "Pass {pass.number}",
      pass.coverage,
      if pass.shortfall > 0 { "{pass.shortfall} short" } else { "Met" },
    )
  ) + [row_of("Bundle", review.coverage, "—")]
}

pub view CoverageTable(review: Review) {
  live columns = [
    column("part", "Part", sortable: false),
    column("probed", "Probed", sortable: false),
    column("percent", "Coverage", sortable: false),
    column("standing", "Least of {review.least_probed}%", sortable: false),
  ]
  live rows = rows_of(review)
  live table = data_table.table(@rows, row => row.part, @columns, whole_list)

  <data_table.Table class="coverage" table={@table} label="Coverage" cards={false}/>
}
