// The sheets that go to the crew: a plugging list, and a map of each end.
import extra/data_table { column }
import ../rules/capacity { Tally }
import ../rules/end_map { End, Spot, end_maps, printed_lens }
import ../rules/job { Job, Share }
import ../rules/listing { plugging_list }
import ../rules/outlook { Reliance, reliance_of }
import ../rules/review { Review }
import ../rules/survey { Tube }
import ./coverage_table { CoverageTable }
import ./findings { Findings }
import ./format
import ./legend { Legend }
import ./sheets { MapSheet, Sheet, Sheets }
import ./tables { entry_text, whole_list }
import ./tube_numbers { TubeNumbers }

pub view Printout(job: Job, tubes: List<Tube>, review: Review, accepter: Text?) {
  live maps = end_maps(job)

  <Sheets job={job} tubes={tubes}>
    <Sheet title="Plugging list" job={job}>
      <Findings review={review} accepter={accepter}/>
      if reliance_of(job, tubes) is some(reliance) { <RelianceNote reliance={reliance}/> }
      <CapacityTable job={job} review={review}/>
      <CoverageTable review={review}/>
      <PluggingList job={job}/>
      <Numbers title="Plugged before" tubes={tubes.filter(tube => tube.plug == :existing)}/>
      <Numbers
        title="Left open, but won’t last"
        tubes={tubes.filter(tube => tube.is_open_but_condemned())}
      />
      <Numbers
        title="Left open, but not inspected"
        tubes={tubes.filter(tube => tube.is_open_but_uninspected())}
      />
      <Numbers title="Obstructed" tubes={tubes.filter(tube => tube.is_open_but_obstructed())}/>
      <div class="signatures">
        <span>"Prepared by"</span><span>"Plugged by"</span><span>"Checked by"</span>
      </div>
    </Sheet>
    <PluggingMap job={job} review={review} accepter={accepter} end={:front} spots={@maps.front}/>
    <PluggingMap job={job} review={review} accepter={accepter} end={:rear} spots={@maps.rear}/>
  </Sheets>
}

view RelianceNote(reliance: Reliance) {
  <p class="reliance">
    <b>"First readings: Since new. "</b>
    "{reliance.tubes.with_noun("open tube relies", "open tubes rely")} on that choice, having no earlier reading."
    if reliance.spared > 0 { " Without it, {reliance.spared} more would be condemned." }
  </p>
}

view CapacityTable(job: Job, review: Review) {
  <table class="capacity" aria-label="Capacity lost">
    <thead>
      <tr>
        for heading in [
          "Part", "Tubes", "Plugged", "Allowed", "Capacity lost", "Plugging limit", "Velocity",
        ] {
          <th scope="col">{heading}</th>
        }
      </tr>
    </thead>
    <tbody>
      for pass in review.passes {
        <CapacityRow
          name="Pass {pass.number}"
          tally={pass.tally}
          limit={job.limits.per_pass}
          excess={pass.excess}
          velocity={format.velocity(review.flow, pass.number)}
        />
      }
      <CapacityRow
        name="Bundle"
        tally={review.bundle}
        limit={job.limits.bundle}
        excess={review.bundle_excess}
        velocity="—"
      />
    </tbody>
  </table>
}

view CapacityRow(name: Str, tally: Tally, limit: Share, excess: Int, velocity: Str) {
  <tr>
    <th scope="row">{name}</th>
    <td>"{tally.tubes}"</td>
    <td>"{tally.plugged}"</td>
    <td>"{tally.allowance(limit)}"</td>
    <td>"{tally.lost()}%"</td>
    <td>
      if excess > 0 { <b class="danger">"OVER {limit}%"</b> } else { "Within {limit}%" }
    </td>
    <td>{velocity}</td>
  </tr>
}

live list_columns = [
  column("number", "Tube", sortable: false),
  column("pass", "Pass", sortable: false),
  column("earlier", "Earlier", sortable: false),
  column("latest", "Latest", sortable: false),
  column("at_shutdown", "At shutdown", sortable: false),
  column("verdict", "Verdict", sortable: false),
  column("front", "Front done", has_data: false),
  column("rear", "Rear done", has_data: false),
]

view PluggingList(job: Job) {
  live entries = plugging_list(job)
  live table = data_table.table(@entries, entry => entry.number, @list_columns, whole_list)

  <h3>"Plug {@entries.size.with_noun("tube", "tubes")} at both ends: {2 * @entries.size} plugs"</h3>
  <data_table.Table
    class="plugging-list"
    table={@table}
    label="Plugging list"
    empty="No tubes are marked to plug."
    cards={false}
  >
    view cell(entry, field) {
      if field is "front" | "rear" {
        <span class="tick-box"></span>
      } else {
        "{entry_text(entry, field)}"
      }
    }
  </data_table.Table>
}

view Numbers(title: Str, tubes: List<Tube>) {
  if not tubes.is_empty() {
    <p class="numbers"><b>"{title} ({tubes.size}): "</b> <TubeNumbers tubes={tubes}/></p>
  }
}

view PluggingMap(job: Job, review: Review, accepter: Text?, end: End, spots: List<Spot>) {
  live planned = spots.filter(spot => spot.tube.plug == :planned).map(spot => spot.tube)

  <MapSheet
    class="sheet-{end.name}"
    title="{end.label} map"
    job={job}
    review={review}
    end={end}
    spots={spots}
  >
    view remark() {
      if accepter is some(name) {
        <b>" {format.accepted_by(name)}. {format.in_doubt(review.bundle.uninspected)}"</b>
      } else if not review.is_ready() {
        <b class="danger">" This plan isn’t ready: see the plugging list."</b>
      }
    }
    <Legend lens={printed_lens} limit={job.limits.wall_loss}/>
    <Numbers title="Plug now" tubes={@planned}/>
  </MapSheet>
}
