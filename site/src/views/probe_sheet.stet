// The sheets that go to whoever probes the tubes: a list to fill in, and a map of one end.
import extra/data_table { column }
import ../rules/end_map { End, printed_lens, spots }
import ../rules/job { Job }
import ../rules/plate { Plate }
import ../rules/probing { Probe }
import ../rules/review { Review }
import ../rules/survey { Tube }
import ./legend { Legend }
import ./printout { Bearings, Sheets, TitleBlock }
import ./tube_table { whole_list }
import ./tubesheet { Tubesheet }

const notice = "Probe only: do not plug"

pub view ProbeSheet(job: Job, tubes: List<Tube>, review: Review, end: End) {
  live to_probe = Set.of(review.to_probe.map(probe => probe.id))

  <Sheets class="probe-sheet" job={job} tubes={tubes} notice={notice}>
    <section class="sheet">
      <p class="notice">{notice}</p>
      <TitleBlock title="Probe sheet" job={job}/>
      <ProbeTable probes={review.to_probe}/>
    </section>
    <section class="sheet">
      <p class="notice">{notice}</p>
      <TitleBlock title="{end.label} probe map" job={job}/>
      <Bearings end={end}>" Probe each tube that’s in a square."</Bearings>
      <Tubesheet
        role="img"
        aria-label="{end.label} probe map"
        job={job}
        plate={Plate.around(tubes)}
        spots={spots(tubes, end)}
        passes={review.passes}
        end={end}
        lens={printed_lens}
        to_probe={@to_probe}
      />
      // "Plug now" would read as an order.
      <Legend
        lens={printed_lens}
        limit={job.limits.wall_loss}
        has_probes={true}
        planned_label="Plug planned"
      />
    </section>
  </Sheets>
}

live columns = [
  column("number", "Tube", has_data: false),
  column("pass", "Pass", sortable: false),
  column("reason", "Reason", sortable: false),
  column("reading", "Wall loss, %", has_data: false),
]

view ProbeTable(probes: List<Probe>) {
  live table = data_table.table(probes, probe => probe.id.label(), @columns, whole_list)

  <h3>"Probe {probes.size.with_noun("tube", "tubes")}"</h3>
  <data_table.Table
    class="probe-table"
    table={@table}
    label="Probe sheet"
    empty="Nothing’s left to probe."
    cards={false}
  >
    view cell(probe, field) {
      match field {
        "number" => "{probe.id.label()}"
        "pass" => "{probe.pass}"
        "reason" => "{probe.reason.label}"
        else => <span class="reading-box"></span>
      }
    }
  </data_table.Table>
}
