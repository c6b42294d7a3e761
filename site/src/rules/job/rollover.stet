// Rolls a job over to its next inspection.
part of job

// Moves on one inspection, to the dates and the rest of the setup that are described.
pub fn Job.at_next_inspection(self, described: Job) -> Job {
  claim if succeeds {
    identical(result, Job { ..described, records: result.records })
  }

  claim fails == any id: TubeId {
    before = @record(id).readings
    described.layout.has(id)
      and has_only_an_old_reading(before)
      and leaves_no_room(described.schedule, before.date_of(:earlier, @schedule))
  }

  // A tube that missed the inspection just ended keeps its reading, with that reading's own date.
  claim every id: TubeId {
    before = @record(id).readings
    if succeeds and described.layout.has(id) and has_only_an_old_reading(before) {
      after = result.record(id).readings
      after.earlier == before.earlier
        and after.date_of(:earlier, result.schedule) == before.date_of(:earlier, @schedule)
    }
  }

  // Every tube wears on from the same loss and at least as fast, whatever else the setup changes.
  claim every id: TubeId {
    if succeeds
        and described.layout.has(id)
        and trend_of(@record(id).readings, @schedule, @first_readings) is some(before) {
      trend_of(result.record(id).readings, result.schedule, result.first_readings) is some(after)
        and after.loss == before.loss
        and after.gain * before.days >= before.gain * after.days
    }
  }

  // It keeps the very same line of wear, unless a date that it was measured by is changed.
  claim every id: TubeId {
    before = @record(id).readings
    if succeeds
        and described.layout.has(id)
        and (before.latest is none or described.schedule.earlier == @schedule.latest)
        and described.schedule.installed == @schedule.installed {
      trend_of(result.record(id).readings, result.schedule, result.first_readings)
        == trend_of(before, @schedule, @first_readings)
    }
  }

  // A tube that was inspected takes the date of the inspection just ended.
  claim every id: TubeId {
    if succeeds and @record(id).readings.latest is not none {
      result.record(id).readings.date_of(:earlier, result.schedule) == described.schedule.earlier
    }
  }

  claim every id: TubeId {
    if succeeds { not result.record(id).readings.is_obstructed }
  }

  // What's claimed of the records below holds for the new setup too.
  claim every id: TubeId {
    if succeeds and described.layout.has(id) { result.record(id) == @rolled_over().record(id) }
  }

  @rolled_over().with_setup(described)
}

spec fn has_only_an_old_reading(readings: Readings) -> Bool {
  readings.earlier is not none and readings.latest is none
}

// The plugs have been fitted, and each tube's deepest reading so far becomes its earlier one.
fn Job.rolled_over(self) -> Job {
  claim every id: TubeId { result.record(id).readings.latest is none }
  claim every id: TubeId { not result.record(id).readings.is_obstructed }
  claim every id: TubeId {
    (result.record(id).plug == :open) == (@record(id).plug == :open)
  }

  claim every id: TubeId { result.record(id).plug != :planned }

  // A tube's deepest reading is kept, and one that was never measured gains none.
  claim every id: TubeId {
    is_deepest(result.record(id).readings.earlier, @record(id).readings)
  }

  // Just the tubes that were missed have a date of their own afterward, and it's the one they had.
  claim every id: TubeId {
    before = @record(id).readings
    result.record(id).readings.kept_from
      == if has_only_an_old_reading(before) {
        some(before.date_of(:earlier, @schedule))
      } else {
        none
      }
  }

  // Each tube keeps just the rate that it was being judged by.
  claim every id: TubeId {
    result.record(id).readings.kept_rate
      == rate_of(@record(id).readings, @schedule, @first_readings)
  }

  claim identical(result, Job { ..self, records: result.records })

  var records = @records
  for _, edit record in records { record = record.rolled_over(@schedule, @first_readings) }

  // A tube that was only obstructed has nothing left to record.
  records.retain((_, record) => record != (Record {}))
  prove every id: TubeId {
    (records.get(id) else Record {}) == @record(id).rolled_over(@schedule, @first_readings)
  }

  Job { ..self, records }
}

spec fn is_deepest(kept: Loss?, readings: Readings) -> Bool {
  (kept == readings.earlier or kept == readings.latest)
    and is_at_least(kept, readings.earlier)
    and is_at_least(kept, readings.latest)
}

// A tube that was measured at its limit is still at it after a rollover, whatever it reads next.
pub proof fn a_spent_tube_is_never_forgotten(
  job: Job,
  id: TubeId,
  next: Loss?,
  dates: Schedule,
  first: FirstReadings,
) {
  require job.verdict_on(job.record(id).readings) == :spent

  spec record = job.rolled_over().record(id).marked(:reading(:latest, next), dates)
  claim if verdict_of(record.readings, dates, first, job.limits.wall_loss) returns verdict {
    verdict == :spent
  }
}

fn Record.rolled_over(self, schedule: Schedule, first: FirstReadings) -> Record {
  is_kept = @readings.latest is none and @readings.earlier is not none
  Record {
    readings: Readings {
      earlier: deeper_of(@readings.earlier, @readings.latest),
      kept_from: if is_kept { @readings.date_of(:earlier, schedule) } else { none },
      kept_rate: rate_of(@readings, schedule, first),
      is_obstructed: false,
    },
    plug: if @plug == :open { :open } else { :existing },
  }
}
