// The form that describes an exchanger. Nothing changes until it's saved.
import widgets/dialog
import ../rules/draft { Draft }
import ../rules/job { Job, StrandedReading }
import ../rules/problem { Problem }
import ../rules/wear { FirstReadings }
import ../viewpoint
import ../workspace
import ./format
import ./layout_fields { LayoutFields }

pub table Purpose | title: Str {
  revise          | "Exchanger setup"
  new_job         | "New exchanger"
  next_inspection | "Next inspection"
}

pub view SetupDialog(purpose: Purpose, on.close) {
  var opened_on = workspace.saved_job
  var draft = match purpose {
    :revise => Draft.from_job(workspace.saved_job)
    :new_job => Draft {}
    :next_inspection => Draft.for_next_inspection(workspace.saved_job)
  }

  var problem: Text? = none

  fn save() {
    adopt(@draft.job(), purpose, @opened_on) catch refusal {
      @problem = match refusal {
        Problem(plain) => plain.message
        StrandedReading(kept) => "Tube {kept.id.label()} has a reading from {format.day(kept.taken)}. That has to be after the tubes were new, and no later than the earlier inspection."
      }

      return
    }

    on.close()
  }

  <dialog.AlertDialog class="setup" aria-label={purpose.title} on.close={on.close()}>
    <form on.submit={save()} on.input={@problem = none}>
      <h2>{purpose.title}</h2>
      <div class="field-row">
        <label>"Tag" <input value={edit @draft.tag}/></label>
        <label>"Service" <input value={edit @draft.service}/></label>
        <label>"Tube-side flow, m³/h" <input inputmode="decimal" value={edit @draft.flow}/></label>
        <label>"Tube bore, mm" <input inputmode="decimal" value={edit @draft.bore}/></label>
      </div>
      <LayoutFields draft={edit @draft}/>
      <DateFields draft={edit @draft}/>
      <LimitFields draft={edit @draft}/>
      <SamplingFields draft={edit @draft}/>
      <footer>
        if @problem is some(problem) {
          <p class="danger" role="alert">{problem}</p>
        } else {
          <p role="status">{consequence(@draft, purpose, workspace.saved_job)}</p>
        }
        <button type="button" on.click={on.close()}>"Cancel"</button>
        <button class="primary">"Save"</button>
      </footer>
    </form>
  </dialog.AlertDialog>
}

fn adopt(described: Job, purpose: Purpose, opened_on: Job) {
  match purpose {
    :revise => workspace.change_job(opened_on, job => job.revised(described))
    :new_job => {
      // This form takes nothing from the job that it replaces, and names the one that's there now.
      workspace.replace_job(workspace.saved_job, described)
      viewpoint.start_afresh(:earlier)
    }
    :next_inspection => {
      workspace.change_job(opened_on, job => job.at_next_inspection(described))
      viewpoint.start_afresh(:latest)
    }
  }
}

// Says what saving would do to the work that's already there.
fn consequence(draft: Draft, purpose: Purpose, job: Job) -> Text {
  match purpose {
    :revise => rate_warning(draft, job) + layout_warning(draft, job)
    :new_job => "This replaces {job.tag}. To keep that, save it to a file first."
    :next_inspection =>
      "The readings so far become the earlier ones, and planned plugs count as fitted. "
        + layout_warning(draft, job)
  }
}

fn rate_warning(draft: Draft, job: Job) -> Text {
  revised = draft.job() catch _ { return "" }
  count = job.records.count((_, record) => record.loses_its_rate(job.schedule, revised.schedule))
  if count == 0 { return "" }
  "Moving the earlier inspection drops the kept rate of wear of {count.with_noun("tube", "tubes")}. "
}

fn layout_warning(draft: Draft, job: Job) -> Text {
  layout = draft.layout() catch _ { return "" }
  if layout == job.layout or job.records.is_empty() { return "" }
  dropped = job.records.count((id, _) => not layout.has(id))
  kept = "Readings and plugs stay with their tube numbers."
  if dropped == 0 {
    kept
  } else {
    "{kept} Those of {dropped.with_noun("tube", "tubes")} will be dropped."
  }
}

view DateFields(edit draft: Draft) {
  <h3>"Dates"</h3>
  <div class="field-row">
    <label>"Tubes new on" <input type="date" value={edit @draft.installed}/></label>
    <label>"Earlier inspection on" <input type="date" value={edit @draft.earlier}/></label>
    <label>"Latest inspection on" <input type="date" value={edit @draft.latest}/></label>
    <label>"Next shutdown on" <input type="date" value={edit @draft.shutdown}/></label>
  </div>
}

view LimitFields(edit draft: Draft) {
  <h3>"Limits " <small>"from your own site’s standard"</small></h3>
  <div class="field-row">
    <label>"Wall loss, %" <input inputmode="numeric" value={edit @draft.wall_loss}/></label>
    <label>"Plugged in a pass, %" <input inputmode="decimal" value={edit @draft.per_pass}/></label>
    <label>"Plugged in all, %" <input inputmode="decimal" value={edit @draft.bundle}/></label>
    <label>"Velocity, m/s" <input inputmode="decimal" value={edit @draft.velocity}/></label>
  </div>
}

view SamplingFields(edit draft: Draft) {
  <h3>"Sampling " <small>"for a bundle that’s only partly probed"</small></h3>
  <div class="field-row">
    <label>
      "Least to probe in a pass, %"
      <input inputmode="numeric" value={edit @draft.least_probed}/>
    </label>
    <label>
      "First readings"
      <select aria-label="First readings" value={edit @draft.first_readings}>
        for choice in FirstReadings.all { <option value={choice.name}>{choice.label}</option> }
      </select>
      <small>"When the loss happened, in a tube with no earlier reading."</small>
    </label>
  </div>
}
