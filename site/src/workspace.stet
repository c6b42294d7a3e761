// The job that's open, and all that follows from it. Every change is saved, and can be undone.
import storage
import extra/undo { History }
import widgets/toasts
import ./rules/acceptance { accepted, accepted_by, after_edit }
import ./rules/clusters { clusters_of }
import ./rules/job { Job, Mark, Plug }
import ./rules/layout { TubeId }
import ./rules/problem { Problem }
import ./rules/review { review_of }
import ./rules/sample { sample_job }
import ./rules/survey { tubes_of }

var history = History<Job>.new(max_steps: 200)

// Undo would erase what another tab has just done, so its steps are dropped then.
live store = storage.slot("job", sample_job(), area: :unsent, on.outside_change: @history.clear())

// A stroke shows at once, but isn't saved until it ends, so that it's one step to undo.
data Stroke { mark: Mark, ids: Set<TubeId> = Set() }

var stroke: Stroke? = none

pub live saved_job = @store.value

pub live job = if @stroke is some(stroke) {
  after_edit(@saved_job, marked(@saved_job, stroke.ids.keys(), stroke.mark))
} else {
  @saved_job
}

pub live tubes = tubes_of(@job)
pub live review = review_of(@job, @tubes)
pub live accepter = accepted_by(@job)
pub live clusters = clusters_of(@tubes)

// The lists follow this, so they aren't rebuilt at each move of a brush.
pub live saved_tubes = tubes_of(@saved_job)
pub live saved_review = review_of(@saved_job, @saved_tubes)
pub live saved_accepter = accepted_by(@saved_job)

pub live is_save_unreadable = @store.is_unreadable
pub live can_undo = @history.can_undo()
pub live can_redo = @history.can_redo()

// A job that's opened brings its own acceptance.
pub fn replace_job(seen: Job, next: Job) { save(seen, _ => next) }

pub fn accept_sample(seen: Job, name: Str) { save(seen, saved => accepted(saved, seen, name)) }

// Every edit comes through here, and withdraws any acceptance unless it changes nothing.
pub fn change_job<E>(seen: Job, change: fn(Job) -> Job fails E) {
  save(seen, saved => after_edit(saved, change(saved)))
}

// Another tab may have saved since the person saw the job, so each change starts from what's saved.
// If that has another setup, it may be another inspection or exchanger, so the change is refused.
fn save<E>(seen: Job, change: fn(Job) -> Job fails E) {
  @store.read_again()
  if not @saved_job.has_same_setup(seen) {
    fail Problem("Another tab has changed this job’s setup. Check the job, and start this again.")
  }

  next = change(@saved_job)
  if next == @saved_job { return }
  @history.record(@saved_job)
  @store.set(next)
}

fn change_tubes(change: fn(Job) -> Job) {
  change_job(@saved_job, change) catch refusal { toasts.show(refusal.message, kind: :error) }
}

fn marked(take base: Job, ids: [TubeId], mark: Mark) -> Job {
  base.mark(ids, mark)
  base
}

pub fn mark_tubes(ids: [TubeId], mark: Mark) { change_tubes(saved => marked(saved, ids, mark)) }

// Unlike a brush, this can turn an old plug into a planned one.
pub fn set_plug(id: TubeId, plug: Plug) {
  change_tubes(saved => marked(marked(saved, [id], :plug(:open)), [id], :plug(plug)))
}

pub fn begin_stroke(mark: Mark) { @stroke = Stroke { mark } }

pub fn extend_stroke(ids: [TubeId]) {
  for id in ids {
    if edit @stroke is some(stroke) { stroke.ids.add(id) }
  }
}

pub fn finish_stroke() {
  finished = @stroke.take() else return
  mark_tubes(finished.ids.keys(), finished.mark)
}

pub fn drop_stroke() { @stroke = none }

pub fn plug_condemned() {
  mark_tubes(
    @tubes.filter(tube => tube.is_open_but_condemned()).map(tube => tube.id),
    :plug(:planned),
  )
}

pub fn undo_change() {
  @store.read_again()
  var restored = copy @saved_job
  if @history.undo(edit restored) { @store.set(restored) }
}

pub fn redo_change() {
  @store.read_again()
  var restored = copy @saved_job
  if @history.redo(edit restored) { @store.set(restored) }
}
