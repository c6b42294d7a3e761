// A job is all that's known about one exchanger. It's what gets saved, and what Undo restores.
import fields
import json { Json }
import time { Date }
import ./layout { Layout, TubeId }
import ./wear {
  FirstReadings, Inspection, Loss, LossLimit, Readings, Schedule, Verdict, rate_of, trend_of,
  verdict_of,
}

pub type Tenths = Decimal(1)
pub type Hundredths = Decimal(2)

pub type Share = Tenths where 0 <= it <= 100, "Enter a percentage from 0 to 100."
pub type Quantity = Hundredths where it > 0, "Enter a number above zero."
pub type LeastProbed = Int where 1 <= it <= 100, "Enter a whole percentage from 1 to 100."

pub table Plug | label: Str {
  open         | "Open"
  planned      | "Plug now"
  existing     | "Plugged before"
}

Plug is Json
pub Plug is fields.Fields

pub data Record { readings: Readings = Readings {}, plug: Plug = :open }
Record is Json

pub data Limits {
  wall_loss: LossLimit = 50,
  // The most that may be plugged, as a percentage of one pass's tubes and of all the tubes.
  per_pass: Share = 15,
  bundle: Share = 10,
  // In meters a second.
  velocity: Quantity = 2.4,
  // The coverage that each pass has to reach, as a percentage.
  least_probed: LeastProbed = 100,
}

Limits is Json

// The flow is in cubic meters an hour, and the tubes' inside diameter is in millimeters.
pub data TubeSide { flow: Quantity, bore: Quantity }
TubeSide is Json

// Who accepted the plan on a sample, and a digest of that plan. Only `accepted_by` can say whether
// it still stands.
pub data Acceptance { name: Text = "", digest: Text = "" }
Acceptance is Json

pub data Job {
  tag: Text,
  service: Text = "",
  layout: Layout,
  schedule: Schedule,
  limits: Limits = Limits {},
  first_readings: FirstReadings = :since_earlier,
  tube_side: TubeSide,
  records: Map<TubeId, Record> = Map(),
  acceptance: Acceptance? = none,
}
  // A plug on a tube that the layout doesn't have would be on neither map.
  where records.all((id, record) => layout.has(id) and record.readings.fit(schedule))

Job is Json

pub fn Job.record(self, id: TubeId) -> Record { @records.get(id) else Record {} }

pub fn Job.verdict_on(self, readings: Readings) -> Verdict {
  verdict_of(readings, @schedule, @first_readings, @limits.wall_loss)
}

// The job without its readings, its plugs and any acceptance.
pub fn Job.setup(self) -> Job { Job { ..self, records: Map(), acceptance: none } }

pub fn Job.has_same_setup(self, other: Job) -> Bool { @setup() == other.setup() }

// What a brush or a field does to a tube. A reading of none erases the one that was there.
pub type Mark = reading(Inspection, Loss?) | plug(Plug) | obstructed(Bool)

pub fn Record.marked(self, mark: Mark, schedule: Schedule) -> Record {
  // A reading goes to its own inspection and no other, and never moves a plug.
  claim result.readings.earlier
    == if mark is :reading(:earlier, loss) { loss } else { @readings.earlier }
  claim result.readings.latest
    == if mark is :reading(:latest, loss) { loss } else { @readings.latest }

  // A new earlier reading takes its inspection's date, and no other mark changes a date.
  claim result.readings.kept_from
    == if mark is :reading(:earlier, _) { none } else { @readings.kept_from }

  // The kept rate goes just when the earlier reading's loss or date changes.
  spec is_same_reading = result.readings.earlier == @readings.earlier
    and result.readings.date_of(:earlier, schedule) == @readings.date_of(:earlier, schedule)
  claim result.readings.kept_rate == if is_same_reading { @readings.kept_rate } else { none }

  claim if mark is :plug(plug) {
    (result.plug == :open) == (plug == :open)
  } else {
    result.plug == @plug
  }

  // An open tube that's marked to plug can't pass for one that's been plugged, and miss the list.
  claim if mark is :plug(plug) and @plug != :existing { result.plug == plug }

  // A latest reading clears an obstruction, and a blank, an earlier reading or a plug doesn't.
  claim result.readings.is_obstructed == match mark {
    :obstructed(is_set) => is_set and @readings.latest is none
    :reading(:latest, some(_)) => false
    else => @readings.is_obstructed
  }

  match mark {
    :reading(:earlier, loss) => Record {
      ..self,
      readings: Readings {
        ..@readings,
        earlier: loss,
        kept_from: none,
        kept_rate: if @readings.has_earlier(loss, schedule) { @readings.kept_rate } else { none },
      },
    }
    :reading(:latest, loss) => Record {
      ..self,
      readings: Readings {
        ..@readings,
        latest: loss,
        is_obstructed: @readings.is_obstructed and loss is none,
      },
    }
    // The probe did get into a tube that it read, and this mark mustn't erase what it found.
    :obstructed(is_set) => Record {
      ..self,
      readings: Readings { ..@readings, is_obstructed: is_set and @readings.latest is none },
    }
    // Brushing over an old plug mustn't put it on the list of plugs to fit.
    :plug(:planned) if @plug == :existing => self
    :plug(plug) => Record { ..self, plug }
  }
}

// Marks each of these tubes that the layout has, and no other.
pub fn Job.mark(edit self, ids: [TubeId], mark: Mark) {
  claim every id: TubeId {
    before = (old self).record(id)
    @record(id)
      == if ids.has(id) and @layout.has(id) { before.marked(mark, @schedule) } else { before }
  }

  claim identical(self, Job { ..old self, records: @records })

  var records = @records
  for done, id in ids {
    invariant every other: TubeId {
      is_marked = ids[..done].has(other) and @layout.has(other)
      (records.get(other) else Record {})
        == if is_marked { @record(other).marked(mark, @schedule) } else { @record(other) }
    }

    if not @layout.has(id) { continue }
    record = @record(id).marked(mark, @schedule)
    if record == (Record {}) { _ = records.swap_remove(id) } else { records[id] = record }
  }

  // allow(slow-guard): The records are checked once for a whole stroke.
  @records = records
}

// Records stay with their numbers, and those that the new layout has no tube for are dropped.
pub fn Job.with_layout(self, layout: Layout) -> Job {
  claim every id: TubeId {
    if layout.has(id) { result.record(id) == @record(id) }
  }

  var records = @records
  records.retain((id, _) => layout.has(id))
  Job { ..self, layout, records }
}

// New dates would put this tube's kept reading too early or too late.
pub data StrandedReading { id: TubeId, taken: Date }

// Takes a new description of the exchanger, and keeps the work that's been done on it.
pub fn Job.revised(self, described: Job) -> Job {
  // All that a tube can lose is its kept rate, and only if its earlier reading gets another date.
  claim every id: TubeId {
    if succeeds and described.layout.has(id) {
      before = @record(id)
      is_redated = before.readings.date_of(:earlier, described.schedule)
        != before.readings.date_of(:earlier, @schedule)
      kept_rate = if is_redated { none } else { before.readings.kept_rate }
      result.record(id) == Record { ..before, readings: Readings { ..before.readings, kept_rate } }
    }
  }

  claim if succeeds {
    identical(result, Job { ..described, records: result.records })
  }

  // It's refused just for a reading that's kept, and that the new dates leave no room for.
  claim fails == strands_a_reading(self, described)

  var records = @records
  for _, edit record in records {
    if record.loses_its_rate(@schedule, described.schedule) { record.readings.kept_rate = none }
  }

  Job { ..self, records }.with_setup(described)
}

// A reading that has no date of its own moves with the earlier inspection.
pub fn Record.loses_its_rate(self, before: Schedule, after: Schedule) -> Bool {
  @readings.kept_rate is not none
    and @readings.kept_from is none
    and before.earlier != after.earlier
}

fn Job.with_setup(self, described: Job) -> Job {
  claim every id: TubeId {
    if succeeds and described.layout.has(id) { result.record(id) == @record(id) }
  }

  claim if succeeds {
    identical(result, Job { ..described, records: result.records })
  }

  claim fails == strands_a_reading(self, described)

  records = @with_layout(described.layout).records
  for id, record in records {
    if record.readings.kept_from is some(taken) and not record.readings.fit(described.schedule) {
      prove described.layout.has(id) and @record(id) == record
      fail StrandedReading { id, taken }
    }
  }

  Job { ..described, records }
}

spec fn strands_a_reading(job: Job, described: Job) -> Bool {
  any id: TubeId {
    described.layout.has(id)
      and job.record(id).readings.kept_from is some(taken)
      and leaves_no_room(described.schedule, taken)
  }
}

spec fn leaves_no_room(dates: Schedule, taken: Date) -> Bool {
  taken.day_number() <= dates.installed.day_number()
    or taken.day_number() > dates.earlier.day_number()
}

// Moves on one inspection, to the dates and the rest of the setup that are described.
pub fn Job.at_next_inspection(self, described: Job) -> Job {
  claim if succeeds {
    identical(result, Job { ..described, records: result.records })
  }

  claim fails == any id: TubeId {
    before = @record(id).readings
    described.layout.has(id)
      and has_only_an_old_reading(before)
      and leaves_no_room(described.schedule, before.date_of(:earlier, @schedule))
  }

  // A tube that missed the inspection just ended keeps its reading, with that reading's own date.
  claim every id: TubeId {
    before = @record(id).readings
    if succeeds and described.layout.has(id) and has_only_an_old_reading(before) {
      after = result.record(id).readings
      after.earlier == before.earlier
        and after.date_of(:earlier, result.schedule) == before.date_of(:earlier, @schedule)
    }
  }

  // Every tube wears on from the same loss and at least as fast, whatever else the setup changes.
  claim every id: TubeId {
    if succeeds
        and described.layout.has(id)
        and trend_of(@record(id).readings, @schedule, @first_readings) is some(before) {
      trend_of(result.record(id).readings, result.schedule, result.first_readings) is some(after)
        and after.loss == before.loss
        and after.gain * before.days >= before.gain * after.days
    }
  }

  // It keeps the very same line of wear, unless a date that it was measured by is changed.
  claim every id: TubeId {
    before = @record(id).readings
    if succeeds
        and described.layout.has(id)
        and (before.latest is none or described.schedule.earlier == @schedule.latest)
        and described.schedule.installed == @schedule.installed {
      trend_of(result.record(id).readings, result.schedule, result.first_readings)
        == trend_of(before, @schedule, @first_readings)
    }
  }

  // A tube that was inspected takes the date of the inspection just ended.
  claim every id: TubeId {
    if succeeds and @record(id).readings.latest is not none {
      result.record(id).readings.date_of(:earlier, result.schedule) == described.schedule.earlier
    }
  }

  claim every id: TubeId {
    if succeeds { not result.record(id).readings.is_obstructed }
  }

  // What's claimed of the records below holds for the new setup too.
  claim every id: TubeId {
    if succeeds and described.layout.has(id) { result.record(id) == @rolled_over().record(id) }
  }

  @rolled_over().with_setup(described)
}

spec fn has_only_an_old_reading(readings: Readings) -> Bool {
  readings.earlier is not none and readings.latest is none
}

// The plugs have been fitted, and each tube's deepest reading so far becomes its earlier one.
fn Job.rolled_over(self) -> Job {
  claim every id: TubeId { result.record(id).readings.latest is none }
  claim every id: TubeId { not result.record(id).readings.is_obstructed }
  claim every id: TubeId {
    (result.record(id).plug == :open) == (@record(id).plug == :open)
  }

  claim every id: TubeId { result.record(id).plug != :planned }

  // A tube's deepest reading is kept, and one that was never measured gains none.
  claim every id: TubeId {
    is_deepest(result.record(id).readings.earlier, @record(id).readings)
  }

  // Just the tubes that were missed have a date of their own afterward, and it's the one they had.
  claim every id: TubeId {
    before = @record(id).readings
    result.record(id).readings.kept_from
      == if has_only_an_old_reading(before) {
        some(before.date_of(:earlier, @schedule))
      } else {
        none
      }
  }

  // Each tube keeps just the rate that it was being judged by.
  claim every id: TubeId {
    result.record(id).readings.kept_rate
      == rate_of(@record(id).readings, @schedule, @first_readings)
  }

  claim identical(result, Job { ..self, records: result.records })

  var records = @records
  for _, edit record in records { record = record.rolled_over(@schedule, @first_readings) }

  // A tube that was only obstructed has nothing left to record.
  records.retain((_, record) => record != (Record {}))
  prove every id: TubeId {
    (records.get(id) else Record {}) == @record(id).rolled_over(@schedule, @first_readings)
  }

  Job { ..self, records }
}

spec fn is_deepest(kept: Loss?, readings: Readings) -> Bool {
  (kept == readings.earlier or kept == readings.latest)
    and is_at_least(kept, readings.earlier)
    and is_at_least(kept, readings.latest)
}

pub spec fn is_at_least(kept: Loss?, reading: Loss?) -> Bool {
  loss = reading else return true
  kept is some(depth) and depth >= loss
}

// A tube that was measured at its limit is still at it after a rollover, whatever it reads next.
pub proof fn a_spent_tube_is_never_forgotten(
  job: Job,
  id: TubeId,
  next: Loss?,
  dates: Schedule,
  first: FirstReadings,
) {
  require job.verdict_on(job.record(id).readings) == :spent

  spec record = job.rolled_over().record(id).marked(:reading(:latest, next), dates)
  claim if verdict_of(record.readings, dates, first, job.limits.wall_loss) returns verdict {
    verdict == :spent
  }
}

fn Record.rolled_over(self, schedule: Schedule, first: FirstReadings) -> Record {
  is_kept = @readings.latest is none and @readings.earlier is not none
  is_latest_deeper = (@readings.latest else -1) >= (@readings.earlier else -1)
  Record {
    readings: Readings {
      earlier: if is_latest_deeper { @readings.latest } else { @readings.earlier },
      kept_from: if is_kept { @readings.date_of(:earlier, schedule) } else { none },
      kept_rate: rate_of(@readings, schedule, first),
      is_obstructed: false,
    },
    plug: if @plug == :open { :open } else { :existing },
  }
}
