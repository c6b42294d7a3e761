// Rolls a job over to its next inspection. The claims of `at_next_inspection` are all that a
// rollover promises.
part of job

// Moves on one inspection, to the dates and the rest of the setup that are described.
pub fn Job.at_next_inspection(self, described: Job) -> Job {
  claim if succeeds {
    identical(result, Job { ..described, records: result.records })
  }

  // It's refused just when the new dates leave no room for a reading that has to be kept.
  claim fails == any id: TubeId {
    before = @record(id).readings
    described.layout.has(id)
      and has_only_an_old_reading(before)
      and leaves_no_room(described.schedule, before.date_of(:earlier, @schedule))
  }

  // The new inspection starts with no reading and no obstruction, and the plugs have been fitted.
  claim every id: TubeId {
    if succeeds {
      after = result.record(id)
      after.readings.latest is none and not after.readings.is_obstructed and after.plug != :planned
    }
  }

  // A tube keeps its plug, its deepest reading and just the rate that it was being judged by. One
  // that was never measured gains no reading.
  claim every id: TubeId {
    if succeeds and described.layout.has(id) {
      (before, after) = (@record(id), result.record(id))
      (after.plug == :open) == (before.plug == :open)
        and is_deepest(after.readings.earlier, before.readings)
        and after.readings.kept_rate == rate_of(before.readings, @schedule, @first_readings)
    }
  }

  // A tube that missed the inspection just ended keeps its reading, with that reading's own date.
  // Any other has the date that's described for the earlier inspection.
  claim every id: TubeId {
    if succeeds {
      (before, after) = (@record(id).readings, result.record(id).readings)
      taken = after.date_of(:earlier, result.schedule)
      if described.layout.has(id) and has_only_an_old_reading(before) {
        after.earlier == before.earlier
          and after.kept_from == taken
          and taken == before.date_of(:earlier, @schedule)
      } else {
        after.kept_from is none and taken == described.schedule.earlier
      }
    }
  }

  // Every tube wears on from the same loss and at least as fast, whatever else the setup changes.
  claim every id: TubeId {
    if succeeds
        and described.layout.has(id)
        and trend_of(@record(id).readings, @schedule, @first_readings) is some(before) {
      trend_of(result.record(id).readings, result.schedule, result.first_readings) is some(after)
        and after.loss == before.loss
        and after.gain * before.days >= before.gain * after.days
    }
  }

  // It keeps the very same line of wear, unless a date that it was measured by is changed.
  claim every id: TubeId {
    before = @record(id).readings
    if succeeds
        and described.layout.has(id)
        and (before.latest is none or described.schedule.earlier == @schedule.latest)
        and described.schedule.installed == @schedule.installed {
      trend_of(result.record(id).readings, result.schedule, result.first_readings)
        == trend_of(before, @schedule, @first_readings)
    }
  }

  @with_records_rolled_over().with_setup(described)
}

// So a tube that was measured at its limit is still at it afterward, whatever it reads next.
pub proof fn a_spent_tube_is_never_forgotten(
  job: Job,
  described: Job,
  id: TubeId,
  next: Loss?,
  dates: Schedule,
  first: FirstReadings,
) {
  require job.verdict_on(job.record(id).readings) == :spent and described.layout.has(id)

  claim if job.at_next_inspection(described) returns rolled {
    record = rolled.record(id).marked(:reading(:latest, next), dates)
    if verdict_of(record.readings, dates, first, job.limits.wall_loss) returns verdict {
      verdict == :spent
    }
  }
}

fn Job.with_records_rolled_over(self) -> Job {
  claim every id: TubeId {
    result.record(id) == @record(id).rolled_over(@schedule, @first_readings)
  }

  var records = @records
  for _, edit record in records { record = record.rolled_over(@schedule, @first_readings) }

  // A tube that was only obstructed has nothing left to record.
  records.retain((_, record) => record != (Record {}))
  prove every id: TubeId {
    (records.get(id) else Record {}) == @record(id).rolled_over(@schedule, @first_readings)
  }

  Job { ..self, records }
}

fn Record.rolled_over(self, schedule: Schedule, first: FirstReadings) -> Record {
  is_kept = @readings.latest is none and @readings.earlier is not none
  Record {
    readings: Readings {
      earlier: deeper_of(@readings.earlier, @readings.latest),
      kept_from: if is_kept { @readings.date_of(:earlier, schedule) } else { none },
      kept_rate: rate_of(@readings, schedule, first),
      is_obstructed: false,
    },
    plug: if @plug == :open { :open } else { :existing },
  }
}

spec fn has_only_an_old_reading(readings: Readings) -> Bool {
  readings.earlier is not none and readings.latest is none
}

spec fn is_deepest(kept: Loss?, readings: Readings) -> Bool {
  (kept == readings.earlier or kept == readings.latest)
    and is_at_least(kept, readings.earlier)
    and is_at_least(kept, readings.latest)
}
