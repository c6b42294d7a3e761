// The form that takes an inspection's results from a file or the clipboard.
import uploads
import widgets/dialog
import widgets/toasts
import ../rules/readings_table { imported, read_results }
import ../rules/wear { Inspection }
import ../viewpoint
import ../workspace
import ./format

pub view ImportDialog(on.close) {
  var opened_on = workspace.saved_job
  var inspection: Inspection = if viewpoint.layer == :earlier { :earlier } else { :latest }
  var text = ""
  var problem: Text? = none

  fn load(file: File) {
    loaded = await Files.read_text(file)
    @problem = if loaded is none {
      "That file isn’t UTF-8 text. Save it as CSV first."
    } else {
      none
    }

    @text = loaded else ""
  }

  fn take_results() {
    results = read_results(@text, @opened_on.layout)
    workspace.change_job(@opened_on, job => imported(job, @inspection, results, :unasked))
    viewpoint.show_layer(if @inspection == :earlier { :earlier } else { :latest })
    toasts.show(
      "Imported the results for {results.size.with_noun("tube", "tubes")}.",
      kind: :success,
    )
    on.close()
  }

  <dialog.AlertDialog class="import" aria-label="Import readings" on.close={on.close()}>
    <form on.submit={take_results() catch refusal { @problem = refusal.message }}>
      <h2>"Import readings"</h2>
      <p class="muted">
        "Paste three columns: row, tube and wall loss in percent. NDD means no loss, and a blank means not inspected. Tubes that aren’t listed stay as they are."
      </p>
      <label>
        "Inspection"
        <select value={edit @inspection}>
          for choice in Inspection.all {
            date = workspace.saved_job.schedule.date_of(choice)
            <option value={choice.name}>"{choice.label}, {format.day(date)}"</option>
          }
        </select>
      </label>
      <label>
        "Readings"
        <textarea
          placeholder="4, 12, 35\n4, 13, NDD"
          value={edit @text}
          on.input={@problem = none}
        ></textarea>
      </label>
      <uploads.FileButton
        accept=".csv,.tsv,.txt"
        multiple={false}
        on.files={await load(value.first() else return)}
      >
        "Load a CSV file"
      </uploads.FileButton>
      if @problem is some(problem) { <p class="danger" role="alert">{problem}</p> }
      <footer>
        <button type="button" on.click={on.close()}>"Cancel"</button>
        <button class="primary">"Import"</button>
      </footer>
    </form>
  </dialog.AlertDialog>
}
