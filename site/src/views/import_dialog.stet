// The form that takes an inspection's results from a file or the clipboard.
import uploads
import widgets/dialog
import widgets/toasts
import ../rules/importing { Answer, NeedsAnswer, Overwrite, imported }
import ../rules/problem { Problem }
import ../rules/readings_table { read_results }
import ../rules/wear { Inspection }
import ../viewpoint
import ../workspace
import ./format
import ./import_question { Question, wording_for }

pub view ImportDialog(on.close) {
  var opened_on = workspace.saved_job
  var inspection: Inspection = if viewpoint.layer == :earlier { :earlier } else { :latest }
  var text = ""
  var problem: Text? = none
  var question: List<Overwrite>? = none

  fn load(file: File) {
    loaded = await Files.read_text(file)
    @problem = if loaded is none {
      "That file isn’t UTF-8 text. Save it as CSV first."
    } else {
      none
    }

    @text = loaded else ""
  }

  fn take_results(answer: Answer) {
    results = read_results(@text, @opened_on.layout)

    // The count comes from the job that's imported into, which another tab may just have changed.
    var kept = 0
    workspace.change_job(@opened_on, job => {
      outcome = imported(job, @inspection, results, answer)
      kept = outcome.kept
      outcome.job
    })

    viewpoint.show_layer(if @inspection == :earlier { :earlier } else { :latest })
    toasts.show(summary(results.losses.size - kept, kept, @inspection), kind: :success)
    on.close()
  }

  fn submit(answer: Answer) {
    take_results(answer) catch error {
      match error {
        NeedsAnswer(needed) => @question = needed.overwrites
        Problem(refusal) => (@question, @problem) = (none, refusal.message)
      }
    }
  }

  if @question is some(overwrites) {
    <Question
      overwrites={overwrites}
      inspection={@inspection}
      date={@opened_on.schedule.date_of(@inspection)}
      on.answer={submit(value)}
      on.close={on.close()}
    />
    return
  }

  <dialog.AlertDialog class="import" aria-label="Import readings" on.close={on.close()}>
    <form on.submit={submit(:unasked)}>
      <h2>"Import readings"</h2>
      <p class="muted">
        "Paste three columns: row, tube and wall loss in percent. NDD means no loss, and a blank means not inspected. OBS marks a tube as obstructed at the latest inspection, and is a blank at the earlier one. Tubes that aren’t listed stay as they are."
      </p>
      <label>
        "Inspection"
        <select value={edit @inspection}>
          for choice in Inspection.all {
            date = workspace.saved_job.schedule.date_of(choice)
            <option value={choice.name}>"{choice.label}, {format.day(date)}"</option>
          }
        </select>
      </label>
      <label>
        "Readings"
        <textarea
          placeholder="4, 12, 35\n4, 13, NDD"
          value={edit @text}
          on.input={@problem = none}
        ></textarea>
      </label>
      <uploads.FileButton
        accept=".csv,.tsv,.txt"
        multiple={false}
        on.files={await load(value.first() else return)}
      >
        "Load a CSV file"
      </uploads.FileButton>
      if @problem is some(problem) { <p class="danger" role="alert">{problem}</p> }
      <footer>
        <button type="button" on.click={on.close()}>"Cancel"</button>
        <button class="primary">"Import"</button>
      </footer>
    </form>
  </dialog.AlertDialog>
}

fn summary(taken: Int, kept: Int, inspection: Inspection) -> Text {
  start = "Imported the results for {taken.with_noun("tube", "tubes")}"
  if kept == 0 { return "{start}." }
  kind = wording_for(inspection).kept_kind
  "{start}, and kept {kept.with_noun("{kind} reading", "{kind} readings")}."
}
