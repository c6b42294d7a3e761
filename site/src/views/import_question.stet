// Asks whether an import may overwrite some readings.
import time { Date }
import extra/data_table { column }
import widgets/dialog
import ../rules/importing { Answer, Overwrite }
import ../rules/wear { Inspection }
import ./format
import ./tables { whole_list }

// All the words that differ between the two inspections. `kept_kind` describes the readings that
// are kept by default.
pub data Wording { title: Text, verb: Text, noun: Text, list_label: Text, kept_kind: Text }

pub fn wording_for(inspection: Inspection) -> Wording {
  match inspection {
    :earlier => Wording {
      title: "Change these readings?",
      verb: "change",
      noun: "earlier reading",
      list_label: "Readings that would change",
      kept_kind: "existing",
    }
    :latest => Wording {
      title: "Lower these readings?",
      verb: "lower or erase",
      noun: "reading",
      list_label: "Readings that would fall",
      kept_kind: "deeper",
    }
  }
}

live columns = [
  column("tube", "Tube", has_data: false),
  column("from", "Old", sortable: false),
  column("to", "New", sortable: false),
]

// `date` is the one that the new readings would have.
pub view Question(
  overwrites: List<Overwrite>,
  inspection: Inspection,
  date: Date,
  on.answer: Answer,
  on.close,
) {
  live table = data_table.table(overwrites, it => it.id.label(), @columns, whole_list)

  wording = wording_for(inspection)

  <dialog.AlertDialog aria-label={wording.title} on.close={on.close()}>
    <form on.submit={on.answer(:keep)}>
      <h2>
        "This import would {wording.verb} {overwrites.size.with_noun(wording.noun, "{wording.noun}s")}"
      </h2>
      <p class="muted">
        "Keep them or replace them. Either way, the rest of the table is imported."
      </p>
      <data_table.Table
        table={@table}
        label={wording.list_label}
        cards={false}
        style.max-height="40vh"
      >
        view cell(overwrite, field) {
          is_redated = overwrite.taken != date
          match field {
            "tube" => "{overwrite.id.label()}"
            "from" => "{format.dated_loss(overwrite.from, if is_redated { overwrite.taken } else { none })}"
            _ if overwrite.to is none => "None"
            else => "{format.dated_loss(overwrite.to, if is_redated { date } else { none })}"
          }
        }
      </data_table.Table>
      <footer>
        <button type="button" on.click={on.close()}>"Cancel"</button>
        <button type="button" on.click={on.answer(:replace(overwrites))}>"Replace them"</button>
        <button class="primary" autofocus>"Keep the {wording.kept_kind} readings"</button>
      </footer>
    </form>
  </dialog.AlertDialog>
}
