// Marks tubes with a reading, a plug or an obstruction.
part of job

// What a brush or a field does to a tube. A reading of none erases the one that was there.
pub type Mark = reading(Inspection, Loss?) | plug(Plug) | obstructed(Bool)

pub fn Record.marked(self, mark: Mark, schedule: Schedule) -> Record {
  // A reading goes to its own inspection and no other, and never moves a plug.
  claim result.readings.earlier
    == if mark is :reading(:earlier, loss) { loss } else { @readings.earlier }
  claim result.readings.latest
    == if mark is :reading(:latest, loss) { loss } else { @readings.latest }

  // A new earlier reading takes its inspection's date, and no other mark changes a date.
  claim result.readings.kept_from
    == if mark is :reading(:earlier, _) { none } else { @readings.kept_from }

  // The kept rate goes just when the earlier reading's loss or date changes.
  spec is_same_reading = result.readings.earlier == @readings.earlier
    and result.readings.date_of(:earlier, schedule) == @readings.date_of(:earlier, schedule)
  claim result.readings.kept_rate == if is_same_reading { @readings.kept_rate } else { none }

  claim if mark is :plug(plug) {
    (result.plug == :open) == (plug == :open)
  } else {
    result.plug == @plug
  }

  // An open tube that's marked to plug can't pass for one that's been plugged, and miss the list.
  claim if mark is :plug(plug) and @plug != :existing { result.plug == plug }

  // A latest reading clears an obstruction, and a blank, an earlier reading or a plug doesn't.
  claim result.readings.is_obstructed == match mark {
    :obstructed(is_set) => is_set and @readings.latest is none
    :reading(:latest, some(_)) => false
    else => @readings.is_obstructed
  }

  match mark {
    :reading(:earlier, loss) => {
      is_repeat = @readings.has_earlier(loss, schedule.earlier, schedule)
      kept_rate = if is_repeat { @readings.kept_rate } else { none }
      Record {
        ..self,
        readings: Readings { ..@readings, earlier: loss, kept_from: none, kept_rate },
      }
    }
    :reading(:latest, loss) => Record {
      ..self,
      readings: Readings {
        ..@readings,
        latest: loss,
        is_obstructed: @readings.is_obstructed and loss is none,
      },
    }
    // The probe did get into a tube that it read, and this mark mustn't erase what it found.
    :obstructed(is_set) => Record {
      ..self,
      readings: Readings { ..@readings, is_obstructed: is_set and @readings.latest is none },
    }
    // Brushing over an old plug mustn't put it on the list of plugs to fit.
    :plug(:planned) if @plug == :existing => self
    :plug(plug) => Record { ..self, plug }
  }
}

// Marks each of these tubes that the layout has, and no other.
pub fn Job.mark(edit self, ids: [TubeId], mark: Mark) {
  claim every id: TubeId {
    before = (old self).record(id)
    @record(id)
      == if ids.has(id) and @layout.has(id) { before.marked(mark, @schedule) } else { before }
  }

  claim identical(self, Job { ..old self, records: @records })

  var records = @records
  for done, id in ids {
    invariant every other: TubeId {
      is_marked = ids[..done].has(other) and @layout.has(other)
      (records.get(other) else Record {})
        == if is_marked { @record(other).marked(mark, @schedule) } else { @record(other) }
    }

    if not @layout.has(id) { continue }
    record = @record(id).marked(mark, @schedule)
    if record == (Record {}) { _ = records.swap_remove(id) } else { records[id] = record }
  }

  // allow(slow-guard): The records are checked once for a whole stroke.
  @records = records
}
