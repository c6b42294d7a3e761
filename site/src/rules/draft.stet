// What's in the setup form, which may be half filled, and how that becomes a job.
import time { Date }
import ./job { Job, LeastProbed, Limits, Quantity, Share, TubeSide }
import ./layout { Corner, Layout }
import ./problem { Problem }
import ./round_layout { Across, Arrangement, least_across, most_across, round_layout }
import ./row_counts { read_layout, write_rows }
import ./wear { FirstReadings, LossLimit, Schedule, are_in_order }

const usual = Limits {}

pub data Draft {
  tag: Text = "",
  service: Text = "",
  rows: Text = write_rows(round_layout(20, :two_stacked)),
  is_split: Bool = false,
  first_pass: Corner = :top_left,
  installed: Date? = none,
  earlier: Date? = none,
  latest: Date? = none,
  shutdown: Date? = none,
  wall_loss: LossLimit? = usual.wall_loss,
  per_pass: Share? = usual.per_pass,
  bundle: Share? = usual.bundle,
  velocity: Quantity? = usual.velocity,
  least_probed: LeastProbed? = usual.least_probed,
  first_readings: FirstReadings = :since_earlier,
  flow: Quantity? = none,
  bore: Quantity? = none,
}

pub fn Draft.from_job(job: Job) -> Draft {
  Draft {
    tag: job.tag,
    service: job.service,
    rows: write_rows(job.layout),
    is_split: job.layout.is_split,
    first_pass: job.layout.first_pass,
    installed: job.schedule.installed,
    earlier: job.schedule.earlier,
    latest: job.schedule.latest,
    shutdown: job.schedule.shutdown,
    wall_loss: job.limits.wall_loss,
    per_pass: job.limits.per_pass,
    bundle: job.limits.bundle,
    velocity: job.limits.velocity,
    least_probed: job.limits.least_probed,
    first_readings: job.first_readings,
    flow: job.tube_side.flow,
    bore: job.tube_side.bore,
  }
}

pub fn Draft.for_next_inspection(job: Job) -> Draft {
  Draft {
    ..Draft.from_job(job),
    earlier: job.schedule.latest,
    latest: job.schedule.shutdown,
    shutdown: none,
  }
}

pub fn Draft.fill_round(edit self, across: Across, arrangement: Arrangement) {
  @rows = write_rows(round_layout(across, arrangement))
  @is_split = arrangement.is_split
}

// The round layout that has just these rows, if there is one.
pub fn Draft.as_round(self) -> (Across, Arrangement)? {
  for arrangement in Arrangement.all.filter(it => it.is_split == @is_split) {
    for across in least_across..=most_across {
      if write_rows(round_layout(across, arrangement)) == @rows { return (across, arrangement) }
    }
  }

  none
}

pub fn Draft.layout(self) -> Layout { read_layout(@rows, @is_split, @first_pass) }

// The job has no readings or plugs yet.
pub fn Draft.job(self) -> Job {
  if @tag.is_blank() { fail Problem("Enter the exchanger’s tag.") }
  Job {
    tag: @tag.trim(),
    service: @service.trim(),
    layout: @layout(),
    schedule: @schedule(),
    limits: Limits {
      wall_loss: given(@wall_loss, "the wall loss limit"),
      per_pass: given(@per_pass, "the plugging limit for a pass"),
      bundle: given(@bundle, "the plugging limit for the bundle"),
      velocity: given(@velocity, "the velocity limit"),
      least_probed: given(@least_probed, "the least to probe in a pass"),
    },
    first_readings: @first_readings,
    tube_side: TubeSide { flow: given(@flow, "the flow"), bore: given(@bore, "the tube bore") },
  }
}

fn Draft.schedule(self) -> Schedule {
  installed = given(@installed, "the date that the tubes were new")
  earlier = given(@earlier, "the date of the earlier inspection")
  latest = given(@latest, "the date of the latest inspection")
  shutdown = given(@shutdown, "the date of the next shutdown")
  if not are_in_order(installed, earlier, latest, shutdown) {
    fail Problem("Each date has to come after the one before it.")
  }

  Schedule { installed, earlier, latest, shutdown }
}

fn given<T: Copy + Owned>(value: T?, name: Str) -> T { value else fail Problem("Enter {name}.") }
