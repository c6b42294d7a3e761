// The selected tube, with fields for its exact readings.
import browser
import ../rules/job { Plug }
import ../rules/outlook { Outlook, caveat_of, outlook_of }
import ../rules/survey { Tube }
import ../rules/wear { Inspection, Verdict }
import ../typing
import ../viewpoint
import ../workspace
import ./format
import ./verdict_badge { VerdictBadge }
import ./wear_chart { WearChart }

pub view Inspector() {
  <section class="inspector">
    if viewpoint.selected is some(tube) {
      <Details key={tube.id} tube={tube}/>
    } else {
      <h2>"How to use it"</h2>
      <ol>
        <li>
          "Describe the bundle under "
          <b>"Setup"</b>
          ", or start a new one under "
          <b>"File"</b> "."
        </li>
        <li>"Paint or import the wall loss from both inspections."</li>
        <li>"Select any tube to see its forecast, and plug those that won’t last."</li>
        <li>"Print the list, with a map for each end."</li>
      </ol>
    }
  </section>
}

view Details(tube: Tube) {
  job = workspace.job

  <header>
    <h2>"Tube {tube.id.label()} " <small>"in pass {tube.pass}"</small></h2>
    <VerdictBadge verdict={tube.verdict}/>
  </header>
  <div class="tube-fields">
    for inspection in Inspection.all { <ReadingField tube={tube} inspection={inspection}/> }
    <label>
      "State"
      <select value={tube.plug} on.change={workspace.set_plug(tube.id, value)}>
        for plug in Plug.all { <option value={plug.name}>{plug.label}</option> }
      </select>
    </label>
  </div>
  <ObstructedBox tube={tube}/>
  <WearChart tube={tube} schedule={job.schedule} limit={job.limits.wall_loss}/>
  if outlook_of(tube, job) is some(outlook) { <Figures outlook={outlook} verdict={tube.verdict}/> }
  if caveat_of(tube, job.first_readings) is some(caveat) { <small class="caveat">{caveat}</small> }
}

view ReadingField(tube: Tube, inspection: Inspection) {
  live reading = tube.readings.at(inspection)

  <div>
    <label>
      "{inspection.label} loss, %"
      <input
        inputmode="numeric"
        placeholder="None"
        value={@reading}
        on.mount={typing.watch(element, tube.id, inspection)}
        on.change={typing.enter(tube.id, inspection, value)}
        on.keydown.enter={typing.finish()}
        on.blur={typing.finish()}
      />
    </label>
    if @reading is not none {
      <small>{format.day(tube.readings.date_of(inspection, workspace.job.schedule))}</small>
    }
  </div>
}

view ObstructedBox(tube: Tube) {
  is_read = tube.readings.latest is not none

  <div class="obstructed-box">
    <label>
      <input
        type="checkbox"
        checked={tube.readings.is_obstructed}
        disabled={is_read}
        on.change={workspace.mark_tubes([tube.id], :obstructed(checked))}
      />
      "Obstructed"
    </label>
    if is_read { <small>"Clear its latest loss first."</small> }
  </div>
}

view Figures(outlook: Outlook, verdict: Verdict) {
  <dl class="figures">
    <div><dt>"Wear rate"</dt><dd>"{outlook.points_a_year.to_fixed(1)}% a year"</dd></div>
    <div><dt>"At the shutdown"</dt><dd>"{outlook.at_shutdown}%"</dd></div>
    <div><dt>"Reaches its limit"</dt><dd>{format.due(outlook.due, verdict)}</dd></div>
  </dl>
}
