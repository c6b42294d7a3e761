// The sheets that go to whoever probes the tubes: a list to fill in, and a map of one end.
import extra/data_table { column }
import ../rules/end_map { End, printed_lens, spots }
import ../rules/job { Job }
import ../rules/probing { Probe }
import ../rules/review { Review }
import ../rules/survey { Tube }
import ./legend { Legend }
import ./sheets { MapSheet, Sheet, Sheets }
import ./tables { probe_text, whole_list }

const notice = "Probe only: do not plug"

pub view ProbeSheet(job: Job, tubes: List<Tube>, review: Review, end: End) {
  live to_probe = Set.of(review.to_probe.map(probe => probe.id))

  <Sheets class="probe-sheet" job={job} tubes={tubes} notice={notice}>
    <Sheet title="Probe sheet" job={job} notice={notice}>
      <ProbeTable probes={review.to_probe}/>
    </Sheet>
    <MapSheet
      title="{end.label} probe map"
      job={job}
      review={review}
      end={end}
      spots={spots(tubes, end)}
      to_probe={@to_probe}
      notice={notice}
    >
      view remark() { " Probe each tube that’s in a square." }
      // "Plug now" would read as an order.
      <Legend
        lens={printed_lens}
        limit={job.limits.wall_loss}
        has_probes={true}
        planned_label="Plug planned"
      />
    </MapSheet>
  </Sheets>
}

live columns = tables.probe_columns + [column("reading", "Wall loss, %", has_data: false)]

view ProbeTable(probes: List<Probe>) {
  live table = data_table.table(probes, probe => probe.id.label(), @columns, whole_list)

  <h3>"Probe {probes.size.with_noun("tube", "tubes")}"</h3>
  <data_table.Table
    class="probe-table"
    table={@table}
    label="Probe sheet"
    empty="Nothing’s left to probe."
    cards={false}
  >
    view cell(probe, field) {
      match field {
        "reading" => <span class="reading-box"></span>
        else => "{probe_text(probe, field)}"
      }
    }
  </data_table.Table>
}
