// The tubes to probe next, and the coverage so far.
import extra/data_table
import ../rules/probing { Probe }
import ../viewpoint
import ../workspace
import ./coverage_table { CoverageTable }
import ./tables { probe_text }

pub view ProbeList() {
  live probes = workspace.saved_review.to_probe
  live table = data_table.table(@probes, probe => probe.id.label(), tables.probe_columns)

  <section class="probe-list">
    <h2>"Tubes to probe ({@probes.size})"</h2>
    <data_table.Table
      table={@table}
      label="Tubes to probe"
      empty="Nothing’s left to probe."
      cards={false}
    >
      view cell(probe, field) {
        match field {
          "number" => <button
            class="link"
            aria-label="Find tube {probe.id.label()}"
            on.click={show(probe)}
          >
            {probe.id.label()}
          </button>
          else => "{probe_text(probe, field)}"
        }
      }
    </data_table.Table>
    <data_table.Footer table={@table}/>
  </section>
  <section class="pass-coverage">
    <h2>"Coverage"</h2>
    <CoverageTable review={workspace.saved_review}/>
  </section>
}

fn show(probe: Probe) {
  viewpoint.show_layer(:latest)
  viewpoint.bring_into_view(probe.id)
}
