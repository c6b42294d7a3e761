// The tubes as rows of a list.
import fields
import time { Date }
import ./job { Job, Plug }
import ./layout { TubeId }
import ./outlook { outlook_of }
import ./survey { Tube, tubes_of }
import ./wear { Loss, Verdict }

pub data Entry {
  key number: Text,
  id: TubeId,
  pass: Int,
  earlier: Loss?,
  latest: Loss?,
  at_shutdown: Loss?,
  due: Date?,
  verdict: Verdict,
  plug: Plug,
}

pub Entry is fields.Fields

pub fn entry_of(tube: Tube, job: Job) -> Entry {
  outlook = outlook_of(tube, job)
  Entry {
    number: tube.id.label(),
    id: tube.id,
    pass: tube.pass,
    earlier: tube.readings.earlier,
    latest: tube.readings.latest,
    at_shutdown: outlook?.at_shutdown,
    due: outlook?.due,
    verdict: tube.verdict,
    plug: tube.plug,
  }
}

// The plugs to fit now, in the order of their numbers.
pub fn plugging_list(job: Job) -> List<Entry> {
  claim every id: TubeId {
    result.any(entry => entry.id == id) == (job.record(id).plug == :planned)
  }

  tubes_of(job).filter(tube => tube.plug == :planned).map(tube => entry_of(tube, job))
}
