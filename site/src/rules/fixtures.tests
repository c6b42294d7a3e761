// Values that the tests share.
import time { Date }
import ./acceptance { accepted }
import ./job { Job, Limits, TubeSide }
import ./layout { Layout, TubeId }
import ./wear { Loss, Schedule }

pub fn new_year(year: Int) -> Date { Date.of(year, 1, 1) else panic("that's a date") }

// The gaps are 8, 4 and 4 years with their leap days, so projections can be done in one's head.
pub const round_schedule = Schedule {
  installed: new_year(2015),
  earlier: new_year(2023),
  latest: new_year(2027),
  shutdown: new_year(2031),
}

pub fn id(row: Int, tube: Int) -> TubeId { TubeId { row, tube } }

// Pass 1 has rows of 10 and 10, and pass 2 has rows of 15 and 15. The limits allow 3 plugs in the
// first, 4 in the second, and 5 in all.
pub fn blank_job() -> Job {
  Job {
    tag: "E-1",
    layout: Layout { rows: [10, 10, 15, 15], partitions: [2] },
    schedule: round_schedule,
    tube_side: TubeSide { flow: 36, bore: 20 },
  }
}

// Every tube reads 4% and then 6%, which makes 8% at the shutdown.
pub fn sound_job() -> Job {
  var job = blank_job()
  measure(edit job, job.layout.ids(), 4, 6)
  job
}

pub fn measure(edit job: Job, ids: [TubeId], earlier: Loss?, latest: Loss?) {
  job.mark(ids, :reading(:earlier, earlier))
  job.mark(ids, :reading(:latest, latest))
}

pub fn measured(take job: Job, ids: [TubeId], earlier: Loss?, latest: Loss?) -> Job {
  measure(edit job, ids, earlier, latest)
  job
}

// One row, whose first tube is worn through its limit, and whose last missed the latest inspection.
pub fn three_tube_job() -> Job {
  var job = Job {
    tag: "E-9",
    layout: Layout { rows: [3] },
    schedule: round_schedule,
    tube_side: TubeSide { flow: 5, bore: 19.86 },
  }

  measure(edit job, [id(1, 1)], 5, 80)
  measure(edit job, [id(1, 2)], 5, 6)
  measure(edit job, [id(1, 3)], 25, none)
  job
}

// The next inspection is at the shutdown, and the next shutdown is four years after that.
pub fn four_years_on(job: Job) -> Job {
  schedule = Schedule {
    ..job.schedule,
    earlier: job.schedule.latest,
    latest: job.schedule.shutdown,
    shutdown: new_year(job.schedule.shutdown.year + 4),
  }

  job.at_next_inspection(Job { ..job, schedule, records: Map() })
}

// Each pass has 9 tubes, and needs 3 probed. Five were probed in the first, and one in the second.
pub fn short_sample_job() -> Job {
  var job = Job {
    tag: "E-9",
    layout: Layout { rows: [5, 4, 5, 4], partitions: [2] },
    schedule: round_schedule,
    limits: Limits { least_probed: 30 },
    tube_side: TubeSide { flow: 5, bore: 19.86 },
  }

  measure(edit job, [id(1, 1), id(1, 3), id(1, 5), id(2, 1), id(2, 4), id(4, 1)], 5, 6)
  job
}

// The short sample, with a tube that's wearing at 6% a year. Tube 4-4 just lasts until 2031.
pub fn fast_wear_job() -> Job { measured(short_sample_job(), [id(4, 4)], 0, 24) }

// With two more probed in the second pass, the sample is large enough.
pub fn sampled_job() -> Job {
  var job = short_sample_job()
  measure(edit job, [id(3, 5), id(4, 3)], 5, 6)
  job
}

pub fn accepted_job() -> Job { accepted(sampled_job(), sampled_job(), "Inspection office") }

pub fn obstructed(take job: Job, ids: [TubeId]) -> Job {
  job.mark(ids, :obstructed(true))
  job
}
