// Every tube in a table, with the worst first.
import extra/data_table { DataTable, FilterOption, column }
import ../rules/job { Plug }
import ../rules/listing { entry_of }
import ../rules/wear { Verdict }
import ../viewpoint
import ../workspace
import ./tables { entry_text }
import ./verdict_badge { VerdictBadge }

live columns = [
  column("number", "Tube"),
  column("pass", "Pass", filter: true, searchable: false),
  column("earlier", "Earlier", searchable: false),
  column("latest", "Latest", searchable: false),
  column("at_shutdown", "At shutdown", searchable: false),
  column("due", "Reaches limit", searchable: false),
  column("verdict", "Verdict", options: Verdict.all.map(it => FilterOption {
    value: it.name,
    label: it.label,
  })),
  column("plug", "Plugging", options: Plug.all.map(it => FilterOption {
    value: it.name,
    label: it.label,
  })),
]

pub view TubeTable() {
  live entries = workspace.saved_tubes.map(tube => entry_of(tube, workspace.saved_job))
  live table = data_table.table(
    @entries,
    entry => entry.number,
    @columns,
    default_sort: "verdict,-at_shutdown",
  )

  <section class="tube-table">
    <h2>"All tubes"</h2>
    <DataTable table={@table} label="Tubes" cards={false}>
      view cell(entry, field) {
        match field {
          "number" => <button
            class="link"
            aria-label="Show tube {entry.number}"
            on.click={viewpoint.bring_into_view(entry.id)}
          >
            {entry.number}
          </button>
          "verdict" => <VerdictBadge verdict={entry.verdict}/>
          else => "{entry_text(entry, field)}"
        }
      }
    </DataTable>
  </section>
}
