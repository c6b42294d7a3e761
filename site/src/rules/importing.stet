// Puts an inspection's results into a job, and decides which of them need consent.
import fields
import time { Date }
import ./job { Job }
import ./layout { TubeId }
import ./readings_table { Losses, Results }
import ./wear { Inspection, Loss, deeper_of, is_at_least }

// A reading that an import may only replace with consent. `taken` is the date that it has now.
pub data Overwrite { id: TubeId, from: Loss, taken: Date, to: Loss? }
pub Overwrite is fields.Fields

// What the person has said about those. To replace some is no consent to replace any other.
pub type Answer = unasked | keep | replace(List<Overwrite>)

pub data NeedsAnswer { overwrites: List<Overwrite> }

// `kept` is how many tubes kept their old reading in place of the table's.
pub data Imported { job: Job, kept: Size }

pub fn imported(job: Job, inspection: Inspection, results: Results, answer: Answer) -> Imported {
  // No reading of either inspection is lowered or erased, unless that very change was agreed to.
  claim if succeeds {
    every id: TubeId {
      every which: Inspection {
        to = result.job.record(id).readings.at(which)
        taken = job.record(id).readings.date_of(which, job.schedule)
        if job.record(id).readings.at(which) is some(from) and not is_at_least(to, from) {
          which == inspection
            and answer is :replace(agreed)
            and agreed.has(Overwrite { id, from, taken, to })
        }
      }
    }
  }

  // Nor does an earlier reading lose its value, its date or its rate in any other way.
  claim if succeeds {
    every id: TubeId {
      (before, after) = (job.record(id).readings, result.job.record(id).readings)
      taken = before.date_of(:earlier, job.schedule)
      is_agreed = inspection == :earlier
        and answer is :replace(agreed)
        and before.earlier is some(from)
        and agreed.has(Overwrite { id, from, taken, to: after.earlier })
      if before.earlier is not none and not is_agreed {
        after.earlier == before.earlier
          and after.date_of(:earlier, job.schedule) == taken
          and after.kept_rate == before.kept_rate
      }
    }
  }

  // It asks just when there's an overwrite that hasn't been answered for.
  spec asked = overwrites_of(job, inspection, results.losses)
  claim fails == match answer {
    :unasked => not asked.is_empty()
    :keep => false
    :replace(agreed) => not asked.all(it => agreed.has(it))
  }

  claim if succeeds {
    result.kept == if answer == :keep { asked.size } else { 0 }
  }

  // A reading that's kept is left just as it was, and every other result is imported.
  claim if succeeds {
    every id in job.layout.ids() {
      before = job.record(id)
      measured = match results.losses.get(id) {
        some(loss) if answer != :keep or not needs_consent(job, inspection, id, loss) =>
          before.marked(:reading(inspection, loss), job.schedule)
        else => before
      }

      // Only the latest inspection's import marks a tube as obstructed.
      is_marked = inspection == :latest and results.obstructed.has(id)
      result.job.record(id)
        == if is_marked { measured.marked(:obstructed(true), job.schedule) } else { measured }
    }
  }

  claim if succeeds {
    identical(result.job, Job { ..job, records: result.job.records })
  }

  overwrites = overwrites_of(job, inspection, results.losses)
  var losses = copy results.losses
  match answer {
    :unasked => if not overwrites.is_empty() { fail NeedsAnswer { overwrites } }
    :keep => losses.retain((id, loss) => overwrite_of(job, inspection, id, loss) is none)
    :replace(agreed) => if not overwrites.all(it => agreed.has(it)) {
      fail NeedsAnswer { overwrites }
    }
  }

  var next = with_losses(job, inspection, losses)
  if inspection == :latest { next.mark(results.obstructed, :obstructed(true)) }
  Imported { job: next, kept: if answer == :keep { overwrites.size } else { 0 } }
}

fn overwrites_of(job: Job, inspection: Inspection, losses: Losses) -> List<Overwrite> {
  claim every it: Overwrite {
    result.has(it)
      == (job.record(it.id).readings.at(inspection) == it.from
        and job.record(it.id).readings.date_of(inspection, job.schedule) == it.taken
        and losses.get(it.id) == some(it.to)
        and needs_consent(job, inspection, it.id, it.to))
  }

  job.layout.ids().filter_map(id => overwrite_of(job, inspection, id, try losses.get(id)))
}

// A deeper latest reading can only count against a tube. A deeper or a later earlier one makes its
// wear look slower, so any change to that is asked about.
fn overwrite_of(job: Job, inspection: Inspection, id: TubeId, to: Loss?) -> Overwrite? {
  readings = job.record(id).readings
  from = try readings.at(inspection)
  is_harmless = match inspection {
    :earlier => readings.has_earlier(to, job.schedule.earlier, job.schedule)
    :latest => deeper_of(from, to) == to
  }

  if is_harmless { return none }
  Overwrite { id, from, taken: readings.date_of(inspection, job.schedule), to }
}

spec fn needs_consent(job: Job, inspection: Inspection, id: TubeId, to: Loss?) -> Bool {
  readings = job.record(id).readings
  from = readings.at(inspection) else return false
  is_redated = readings.kept_from is some(taken) and taken != job.schedule.earlier
  not is_at_least(to, from) or (inspection == :earlier and (to != from or is_redated))
}

fn with_losses(take job: Job, inspection: Inspection, losses: Losses) -> Job {
  // A tube that isn't listed keeps the reading that it has, or stays without one.
  claim every id: TubeId {
    if not losses.has(id) { result.record(id) == job.record(id) }
  }

  // One that's listed gets just its result, at just this inspection, so a blank leaves no reading.
  claim every id, loss in losses {
    if job.layout.has(id) {
      result.record(id) == job.record(id).marked(:reading(inspection, loss), job.schedule)
    }
  }

  claim identical(result, Job { ..job, records: result.records })

  groups = grouped_by_loss(losses)
  for loss, ids in groups {
    invariant every id: TubeId {
      before = (old job).record(id)
      if losses.get(id) is some(found) and not _rest.has(found) and job.layout.has(id) {
        job.record(id) == before.marked(:reading(inspection, found), job.schedule)
      } else {
        job.record(id) == before
      }
    }

    job.mark(ids, :reading(inspection, loss))
  }

  job
}

// Each mark checks all of a job's records, so tubes that have the same loss are marked together.
fn grouped_by_loss(losses: Losses) -> Map<Loss?, List<TubeId>> {
  claim every loss, ids in result {
    every id: TubeId { ids.has(id) == (losses.get(id) == some(loss)) }
  }

  claim every _, loss in losses { result.has(loss) }

  var groups = Map<Loss?, List<TubeId>>()
  for id, loss in losses {
    invariant every found: Loss? {
      every other: TubeId {
        (groups.get(found) is some(ids) and ids.has(other))
          == (losses.get(other) == some(found) and not _rest.has(other))
      }
    }

    groups.get_or_insert(loss, []).push(id)
  }

  groups
}
