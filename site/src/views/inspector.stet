// The selected tube, with fields for its exact readings.
import browser
import ../rules/job { Plug }
import ../rules/outlook { Outlook, caveat_of, outlook_of }
import ../rules/survey { Tube }
import ../rules/wear { Inspection, Loss, Verdict }
import ../viewpoint
import ../workspace
import ./format
import ./verdict_badge { VerdictBadge }
import ./wear_chart { WearChart }

pub view Inspector() {
  <section class="inspector">
    if viewpoint.selected is some(tube) {
      <Details key={tube.id} tube={tube}/>
    } else {
      <h2>"How to use it"</h2>
      <ol>
        <li>
          "Describe the bundle under "
          <b>"Setup"</b>
          ", or start a new one under "
          <b>"File"</b> "."
        </li>
        <li>"Paint or import the wall loss from both inspections."</li>
        <li>"Select any tube to see its forecast, and plug those that won’t last."</li>
        <li>"Print the list, with a map for each end."</li>
      </ol>
    }
  </section>
}

view Details(tube: Tube) {
  job = workspace.job

  <header>
    <h2>"Tube {tube.id.label()} " <small>"in pass {tube.pass}"</small></h2>
    <VerdictBadge verdict={tube.verdict}/>
  </header>
  <div class="tube-fields">
    for inspection in Inspection.all { <ReadingField tube={tube} inspection={inspection}/> }
    <label>
      "State"
      <select value={tube.plug} on.change={workspace.set_plug(tube.id, value)}>
        for plug in Plug.all { <option value={plug.name}>{plug.label}</option> }
      </select>
    </label>
  </div>
  <ObstructedBox tube={tube}/>
  <WearChart tube={tube} schedule={job.schedule} limit={job.limits.wall_loss}/>
  if outlook_of(tube, job) is some(outlook) { <Figures outlook={outlook} verdict={tube.verdict}/> }
  if caveat_of(tube, job.first_readings) is some(caveat) { <small class="caveat">{caveat}</small> }
}

view ReadingField(tube: Tube, inspection: Inspection) {
  var is_typed = false
  live reading = tube.readings.at(inspection)

  fn enter(loss: Loss?) {
    @is_typed = false
    workspace.mark_tubes([tube.id], :reading(inspection, loss))
  }

  // A browser reports no change if the same text is typed again, yet that can redate a reading.
  fn finish_typing(text: Str) {
    if @is_typed and @reading is some(loss) and text == "{loss}" { enter(loss) }
    @is_typed = false
  }

  fn listen(field: HTMLInputElement) {
    // An `on.input` would stop the field from waiting for its `on.change`.
    field.on_input(_ => @is_typed = true)

    // A press on the map can take the field away before it has lost the focus.
    window.on_pointerdown(
      press => if press.target?.as<HTMLInputElement>() is none { finish_typing(field.value) },
      capture: true,
    )
  }

  <div>
    <label>
      "{inspection.label} loss, %"
      <input
        inputmode="numeric"
        placeholder="None"
        value={@reading}
        on.mount={listen(element)}
        on.change={enter(value)}
        on.keydown.enter={finish_typing(value)}
        on.blur={finish_typing(value)}
      />
    </label>
    if @reading is not none {
      <small>{format.day(tube.readings.date_of(inspection, workspace.job.schedule))}</small>
    }
  </div>
}

view ObstructedBox(tube: Tube) {
  is_read = tube.readings.latest is not none

  <div class="obstructed-box">
    <label>
      <input
        type="checkbox"
        checked={tube.readings.is_obstructed}
        disabled={is_read}
        on.change={workspace.mark_tubes([tube.id], :obstructed(checked))}
      />
      "Obstructed"
    </label>
    if is_read { <small>"Clear its latest loss first."</small> }
  </div>
}

view Figures(outlook: Outlook, verdict: Verdict) {
  <dl class="figures">
    <div><dt>"Wear rate"</dt><dd>"{outlook.points_a_year.to_fixed(1)}% a year"</dd></div>
    <div><dt>"At the shutdown"</dt><dd>"{outlook.at_shutdown}%"</dd></div>
    <div><dt>"Reaches its limit"</dt><dd>{format.due(outlook.due, verdict)}</dd></div>
  </dl>
}
