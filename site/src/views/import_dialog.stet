// The form that takes an inspection's results from a file or the clipboard.
import time { Date }
import uploads
import extra/data_table { column }
import widgets/dialog
import widgets/toasts
import ../rules/importing { Answer, NeedsAnswer, Overwrite, imported, overwrites_of }
import ../rules/problem { Problem }
import ../rules/readings_table { read_results }
import ../rules/wear { Inspection }
import ../viewpoint
import ../workspace
import ./format
import ./tube_table { whole_list }

pub view ImportDialog(on.close) {
  var opened_on = workspace.saved_job
  var inspection: Inspection = if viewpoint.layer == :earlier { :earlier } else { :latest }
  var text = ""
  var problem: Text? = none
  var question: List<Overwrite>? = none

  fn load(file: File) {
    loaded = await Files.read_text(file)
    @problem = if loaded is none {
      "That file isn’t UTF-8 text. Save it as CSV first."
    } else {
      none
    }

    @text = loaded else ""
  }

  fn take_results(answer: Answer) {
    results = read_results(@text, @opened_on.layout)
    workspace.change_job(@opened_on, job => imported(job, @inspection, results, answer))
    viewpoint.show_layer(if @inspection == :earlier { :earlier } else { :latest })
    kept = overwrites_of(workspace.saved_job, @inspection, results.losses).size
    toasts.show(summary(results.losses.size - kept, kept, @inspection), kind: :success)
    on.close()
  }

  fn submit(answer: Answer) {
    take_results(answer) catch error {
      match error {
        NeedsAnswer(needed) => @question = needed.overwrites
        Problem(refusal) => (@question, @problem) = (none, refusal.message)
      }
    }
  }

  if @question is some(overwrites) {
    <Question
      overwrites={overwrites}
      inspection={@inspection}
      date={@opened_on.schedule.date_of(@inspection)}
      on.answer={submit(value)}
      on.close={on.close()}
    />
    return
  }

  <dialog.AlertDialog class="import" aria-label="Import readings" on.close={on.close()}>
    <form on.submit={submit(:unasked)}>
      <h2>"Import readings"</h2>
      <p class="muted">
        "Paste three columns: row, tube and wall loss in percent. NDD means no loss, and a blank means not inspected. OBS marks a tube as obstructed at the latest inspection, and is a blank at the earlier one. Tubes that aren’t listed stay as they are."
      </p>
      <label>
        "Inspection"
        <select value={edit @inspection}>
          for choice in Inspection.all {
            date = workspace.saved_job.schedule.date_of(choice)
            <option value={choice.name}>"{choice.label}, {format.day(date)}"</option>
          }
        </select>
      </label>
      <label>
        "Readings"
        <textarea
          placeholder="4, 12, 35\n4, 13, NDD"
          value={edit @text}
          on.input={@problem = none}
        ></textarea>
      </label>
      <uploads.FileButton
        accept=".csv,.tsv,.txt"
        multiple={false}
        on.files={await load(value.first() else return)}
      >
        "Load a CSV file"
      </uploads.FileButton>
      if @problem is some(problem) { <p class="danger" role="alert">{problem}</p> }
      <footer>
        <button type="button" on.click={on.close()}>"Cancel"</button>
        <button class="primary">"Import"</button>
      </footer>
    </form>
  </dialog.AlertDialog>
}

// Which readings an import keeps by default.
table kept_kind(inspection: Inspection) -> Str {
  :earlier => "existing"
  :latest  => "deeper"
}

fn summary(taken: Int, kept: Int, inspection: Inspection) -> Text {
  start = "Imported the results for {taken.with_noun("tube", "tubes")}"
  if kept == 0 { return "{start}." }
  kind = kept_kind(inspection)
  "{start}, and kept {kept.with_noun("{kind} reading", "{kind} readings")}."
}

live columns = [
  column("tube", "Tube", has_data: false),
  column("from", "Old", sortable: false),
  column("to", "New", sortable: false),
]

fn heading(count: Int, inspection: Inspection) -> Text {
  match inspection {
    :earlier => "This import would change {count.with_noun("earlier reading", "earlier readings")}"
    :latest => "This import would lower or erase {count.with_noun("reading", "readings")}"
  }
}

// `date` is the one that the new readings would have.
view Question(
  overwrites: List<Overwrite>,
  inspection: Inspection,
  date: Date,
  on.answer: Answer,
  on.close,
) {
  live table = data_table.table(overwrites, it => it.id.label(), @columns, whole_list)

  <dialog.AlertDialog
    aria-label={
      if inspection == :earlier { "Change these readings?" } else { "Lower these readings?" }
    }
    on.close={on.close()}
  >
    <form on.submit={on.answer(:keep)}>
      <h2>{heading(overwrites.size, inspection)}</h2>
      <p class="muted">
        "Keep them or replace them. Either way, the rest of the table is imported."
      </p>
      <data_table.Table
        table={@table}
        label={
          if inspection == :earlier {
            "Readings that would change"
          } else {
            "Readings that would fall"
          }
        }
        cards={false}
        style.max-height="40vh"
      >
        view cell(overwrite, field) {
          is_redated = overwrite.taken != date
          match field {
            "tube" => "{overwrite.id.label()}"
            "from" => "{format.dated_loss(overwrite.from, if is_redated { overwrite.taken } else { none })}"
            _ if overwrite.to is none => "None"
            else => "{format.dated_loss(overwrite.to, if is_redated { date } else { none })}"
          }
        }
      </data_table.Table>
      <footer>
        <button type="button" on.click={on.close()}>"Cancel"</button>
        <button type="button" on.click={on.answer(:replace(overwrites))}>"Replace them"</button>
        <button class="primary" autofocus>"Keep the {kept_kind(inspection)} readings"</button>
      </footer>
    </form>
  </dialog.AlertDialog>
}
