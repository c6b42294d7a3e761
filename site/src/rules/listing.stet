// The tubes as rows of a list.
import fields
import time { Date }
import ./job { Job, Plug }
import ./layout { TubeId, comes_before, tube_named }
import ./outlook { outlook_of }
import ./survey { Tube, tubes_of }
import ./wear { Loss, Verdict }

pub data Entry {
  key number: Text,
  id: TubeId,
  pass: Int,
  earlier: Loss?,
  kept_from: Date?,
  latest: Loss?,
  at_shutdown: Loss?,
  due: Date?,
  verdict: Verdict,
  plug: Plug,
}

pub Entry is fields.Fields

pub fn entry_of(tube: Tube, job: Job) -> Entry {
  outlook = outlook_of(tube, job)
  Entry {
    number: tube.id.label(),
    id: tube.id,
    pass: tube.pass,
    earlier: tube.readings.earlier,
    kept_from: tube.readings.kept_from,
    latest: tube.readings.latest,
    at_shutdown: outlook?.at_shutdown,
    due: outlook?.due,
    verdict: tube.verdict,
    plug: tube.plug,
  }
}

// The plugs to fit now, in the order of their numbers.
pub fn plugging_list(job: Job) -> List<Entry> {
  claim every id: TubeId {
    result.any(entry => entry.id == id) == (job.record(id).plug == :planned)
  }

  // The number that's printed is the tube's own, and each tube is listed once.
  claim every entry in result { tube_named(entry.number) == entry.id }
  claim every later in 0..result.size {
    every earlier in 0..later { comes_before(result[earlier].id, result[later].id) }
  }

  claim every entry in result { is_true_to_its_record(entry, job) }

  tubes_of(job).filter(tube => tube.plug == :planned).map(tube => entry_of(tube, job))
}

spec fn is_true_to_its_record(entry: Entry, job: Job) -> Bool {
  readings = job.record(entry.id).readings
  job.layout.has(entry.id)
    and entry.pass == job.layout.pass_of(entry.id)
    and entry.earlier == readings.earlier
    and entry.kept_from == readings.kept_from
    and entry.latest == readings.latest
    and entry.verdict == job.verdict_on(readings)
}
