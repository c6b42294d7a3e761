// Enters the reading that's typed in one of the selected tube's fields.
//
// A browser reports a change when Enter is pressed or the field is left, and that calls `enter`. It
// reports none if the same text was typed again, yet that can redate a reading. So `finish` is
// called at those same moments, and stands in for the missing change.
import browser
import ./rules/layout { TubeId }
import ./rules/wear { Inspection, Loss }
import ./workspace

data Typed { id: TubeId, inspection: Inspection, field: HTMLInputElement }

var unfinished: Typed? = none

pub fn watch(field: HTMLInputElement, id: TubeId, inspection: Inspection) {
  // An `on.input` would stop the field from waiting for its `on.change`.
  field.on_input(_ => @unfinished = Typed { id, inspection, field })
}

pub fn enter(id: TubeId, inspection: Inspection, loss: Loss?) {
  @unfinished = none
  workspace.mark_tubes([id], :reading(inspection, loss))
}

pub fn finish() {
  Typed { id, inspection, field } = @unfinished.take() else return
  loss = workspace.job.record(id).readings.at(inspection) else return

  // Another tab may have taken the tube away, and its field with it.
  if field.is_connected and field.value == "{loss}" { enter(id, inspection, loss) }
}
