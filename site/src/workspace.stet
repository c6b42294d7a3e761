// The job that's open, and all that follows from it. Every change is saved, and can be undone.
import storage
import extra/undo { History }
import ./rules/clusters { clusters_of }
import ./rules/job { Job, Mark }
import ./rules/layout { TubeId }
import ./rules/review { review_of }
import ./rules/sample { sample_job }
import ./rules/survey { tubes_of }

var history = History<Job>.new(max_steps: 200)

// Undo would erase what another tab has just done, so its steps are dropped then.
live store = storage.slot("job", sample_job(), area: :unsent, on.outside_change: @history.clear())

pub live job = @store.value
pub live tubes = tubes_of(@job)
pub live review = review_of(@job, @tubes)
pub live clusters = clusters_of(@tubes)

pub live is_save_unreadable = @store.is_unreadable
pub live can_undo = @history.can_undo()
pub live can_redo = @history.can_redo()

pub fn replace_job(next: Job) {
  if next == @store.value { return }
  @history.record(@store.value)
  @store.set(next)
}

pub fn mark_tubes(ids: [TubeId], mark: Mark) {
  var next = copy @store.value
  next.mark(ids, mark)
  replace_job(next)
}

pub fn plug_condemned() {
  mark_tubes(
    @tubes.filter(tube => tube.is_open_but_condemned()).map(tube => tube.id),
    :plug(:planned),
  )
}

pub fn undo_change() {
  var restored = copy @store.value
  if @history.undo(edit restored) { @store.set(restored) }
}

pub fn redo_change() {
  var restored = copy @store.value
  if @history.redo(edit restored) { @store.set(restored) }
}
