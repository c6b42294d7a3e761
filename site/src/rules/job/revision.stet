// Gives a job a revised setup, and keeps the work that has been done on it.
part of job

// Records stay with their numbers, and those that the new layout has no tube for are dropped.
pub fn Job.with_layout(self, layout: Layout) -> Job {
  claim every id: TubeId {
    if layout.has(id) { result.record(id) == @record(id) }
  }

  var records = @records
  records.retain((id, _) => layout.has(id))
  Job { ..self, layout, records }
}

// New dates would put this tube's kept reading too early or too late.
pub data StrandedReading { id: TubeId, taken: Date }

// Takes a new description of the exchanger, and keeps the work that's been done on it.
pub fn Job.revised(self, described: Job) -> Job {
  // All that a tube can lose is its kept rate, and only if its earlier reading gets another date.
  claim every id: TubeId {
    if succeeds and described.layout.has(id) {
      before = @record(id)
      is_redated = before.readings.date_of(:earlier, described.schedule)
        != before.readings.date_of(:earlier, @schedule)
      kept_rate = if is_redated { none } else { before.readings.kept_rate }
      result.record(id) == Record { ..before, readings: Readings { ..before.readings, kept_rate } }
    }
  }

  claim if succeeds {
    identical(result, Job { ..described, records: result.records })
  }

  // It's refused just for a reading that's kept, and that the new dates leave no room for.
  claim fails == strands_a_reading(self, described)

  var records = @records
  for _, edit record in records {
    if record.loses_its_rate(@schedule, described.schedule) { record.readings.kept_rate = none }
  }

  Job { ..self, records }.with_setup(described)
}

// A reading that has no date of its own moves with the earlier inspection.
pub fn Record.loses_its_rate(self, before: Schedule, after: Schedule) -> Bool {
  taken = @readings.date_of(:earlier, before)
  @readings.kept_rate is not none and not @readings.has_earlier(@readings.earlier, taken, after)
}

fn Job.with_setup(self, described: Job) -> Job {
  claim every id: TubeId {
    if succeeds and described.layout.has(id) { result.record(id) == @record(id) }
  }

  claim if succeeds {
    identical(result, Job { ..described, records: result.records })
  }

  claim fails == strands_a_reading(self, described)

  records = @with_layout(described.layout).records
  for id, record in records {
    if record.readings.kept_from is some(taken) and not record.readings.fit(described.schedule) {
      prove described.layout.has(id) and @record(id) == record
      fail StrandedReading { id, taken }
    }
  }

  Job { ..described, records }
}

spec fn strands_a_reading(job: Job, described: Job) -> Bool {
  any id: TubeId {
    described.layout.has(id)
      and job.record(id).readings.kept_from is some(taken)
      and leaves_no_room(described.schedule, taken)
  }
}

spec fn leaves_no_room(dates: Schedule, taken: Date) -> Bool {
  taken.day_number() <= dates.installed.day_number()
    or taken.day_number() > dates.earlier.day_number()
}
