// The survey is a job tube by tube. Every map, list and total is made from it.
import ./job { Job, Plug }
import ./layout { Point, TubeId, comes_before }
import ./wear { Loss, Readings, Trend, Verdict, trend_of, verdict_of }

pub data Tube {
  key id: TubeId,
  pass: Int,
  column: Int,
  center: Point,
  readings: Readings,
  plug: Plug,
  trend: Trend?,
  verdict: Verdict,
}

// A row and a column of the lattice, which runs on through the partitions.
pub type Place = (Int, Int)

// The steps from a tube to the six places that touch it.
pub const neighbor_steps = [(-1, -1), (-1, 1), (0, -2), (0, 2), (1, -1), (1, 1)]

pub fn Tube.place(self) -> Place { (@id.row, @column) }

pub fn Tube.place_after(self, step: (Int, Int)) -> Place { (@id.row + step.0, @column + step.1) }

pub fn Tube.is_plugged(self) -> Bool { @plug != :open }

pub fn Tube.is_open_but_condemned(self) -> Bool { @plug == :open and @verdict.needs_plug }

pub fn Tube.is_open_but_uninspected(self) -> Bool { @plug == :open and @verdict == :uninspected }

pub fn Tube.is_open_but_obstructed(self) -> Bool { @plug == :open and @readings.is_obstructed }

// A tube that's marked to plug without a latest reading is neither probed nor unprobed.
pub fn Tube.is_probed(self) -> Bool { @plug != :existing and @readings.latest is not none }

pub fn Tube.is_unprobed(self) -> Bool { @plug == :open and @readings.latest is none }

// An obstructed tube is still unprobed, and so still counts against its pass's coverage.
pub fn Tube.awaits_probe(self) -> Bool { @is_unprobed() and not @readings.is_obstructed }

pub fn tube_of(job: Job, id: TubeId) -> Tube {
  require job.layout.has(id)

  record = job.record(id)
  verdict = job.verdict_on(record.readings)
  Tube {
    id,
    pass: job.layout.pass_of(id),
    column: job.layout.column_of(id),
    center: job.layout.center_of(id),
    readings: record.readings,
    plug: record.plug,
    trend: if verdict == :uninspected {
      none
    } else {
      trend_of(record.readings, job.schedule, job.first_readings)
    },
    verdict,
  }
}

pub fn tubes_of(job: Job) -> List<Tube> {
  claim every id: TubeId { result.any(tube => tube.id == id) == job.layout.has(id) }
  claim every later in 0..result.size {
    every earlier in 0..later { comes_before(result[earlier].id, result[later].id) }
  }

  // No tube falls outside the passes, where it would escape their limit.
  claim every tube in result { 1 <= tube.pass <= job.layout.pass_count() }
  claim every tube in result {
    job.layout.has(tube.id) and tube.pass == job.layout.pass_of(tube.id)
  }

  // Each tube is judged by its own readings, and isn't passed without a latest one.
  claim every tube in result { tube.readings == job.record(tube.id).readings }
  claim every tube in result {
    tube.verdict
      == verdict_of(tube.readings, job.schedule, job.first_readings, job.limits.wall_loss)
  }

  claim every tube in result {
    if tube.verdict.will_last {
      job.records.get(tube.id) is some(record) and record.readings.latest is not none
    }
  }

  // Without a latest reading, a tube has no line of wear that anything could draw as lasting.
  claim every tube in result {
    if tube.readings.latest is none and tube.trend is some(trend) {
      trend.loss_at(job.schedule.age_on(job.schedule.shutdown)) >= job.limits.wall_loss
    }
  }

  job.layout.ids().map(id => tube_of(job, id))
}

// An obstructed tube is judged as it would be without the mark, and has no reading to last by.
pub proof fn an_obstruction_clears_no_tube(job: Job, id: TubeId) {
  require job.layout.has(id) and job.record(id).readings.is_obstructed

  spec tube = tube_of(job, id)
  claim tube.verdict == job.verdict_on(Readings { ..tube.readings, is_obstructed: false })
  claim not tube.verdict.will_last and tube.readings.latest is none
}
