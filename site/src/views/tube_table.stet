// Every tube in a table, with the worst first.
import extra/data_table { DataTable, FilterOption, Query, column }
import ../rules/job { Plug }
import ../rules/layout { max_row_size, max_rows }
import ../rules/listing { Entry, entry_of }
import ../rules/wear { Verdict }
import ../viewpoint
import ../workspace
import ./format
import ./inspector { VerdictBadge }

// For a table of tubes that has to show every row. One page holds the largest bundle.
pub const whole_list = Query { page_size: max_rows * max_row_size }

live columns = [
  column("number", "Tube"),
  column("pass", "Pass", filter: true, searchable: false),
  column("earlier", "Earlier", searchable: false),
  column("latest", "Latest", searchable: false),
  column("at_shutdown", "At shutdown", searchable: false),
  column("due", "Reaches limit", searchable: false),
  column("verdict", "Verdict", options: Verdict.all.map(it => FilterOption {
    value: it.name,
    label: it.label,
  })),
  column("plug", "Plugging", options: Plug.all.map(it => FilterOption {
    value: it.name,
    label: it.label,
  })),
]

pub view TubeTable() {
  live entries = workspace.saved_tubes.map(tube => entry_of(tube, workspace.saved_job))
  live table = data_table.table(
    @entries,
    entry => entry.number,
    @columns,
    default_sort: "verdict,-at_shutdown",
  )

  <section class="tube-table">
    <h2>"All tubes"</h2>
    <DataTable table={@table} label="Tubes" cards={false}>
      view cell(entry, field) {
        match field {
          "number" => <button
            class="link"
            aria-label="Show tube {entry.number}"
            on.click={viewpoint.bring_into_view(entry.id)}
          >
            {entry.number}
          </button>
          "verdict" => <VerdictBadge verdict={entry.verdict}/>
          else => "{cell_text(entry, field)}"
        }
      }
    </DataTable>
  </section>
}

pub fn cell_text(entry: Entry, field: Str) -> Text {
  match field {
    "number" => entry.number
    "pass" => "{entry.pass}"
    "earlier" => format.dated_loss(entry.earlier, entry.kept_from)
    "latest" => format.loss(entry.latest)
    "at_shutdown" => format.loss(entry.at_shutdown)
    "due" => if entry.at_shutdown is none { "—" } else { format.due(entry.due, entry.verdict) }
    "verdict" => entry.verdict.label
    "plug" => entry.plug.label
    else => panic("no column has this name")
  }
}
