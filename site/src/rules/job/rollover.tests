import ../fixtures { blank_job, four_years_on, id, measure, new_year, obstructed, three_tube_job }
import ../wear { Rate }

test "a reading outlasts the inspections that miss its tube" {
  var job = blank_job()
  measure(edit job, [id(1, 1)], 55, none)
  measure(edit job, [id(1, 2)], none, 0)
  job.mark([id(1, 3)], :plug(:planned))
  later = four_years_on(four_years_on(job))
  expect later.record(id(1, 1)) == Record {
    readings: Readings {
      earlier: 55,
      kept_from: new_year(2023),
      kept_rate: Rate { gain: 55, days: 2922 },
    },
  }

  expect later.record(id(1, 2)) == Record {
    readings: Readings {
      earlier: 0,
      kept_from: new_year(2027),
      kept_rate: Rate { gain: 0, days: 4383 },
    },
  }

  expect later.record(id(1, 3)) == Record { plug: :existing }
}

type Step = roll_over | save_and_open | read(Inspection, Loss?) | plug(Plug)

test "through any work, an earlier reading has the year that a diary gives it" (steps: List<Step>) {
  var job = blank_job()
  var earlier: (Loss, Int)? = none
  var latest: Loss? = none
  var year = 2027
  for step in steps {
    match step {
      :roll_over => {
        job = four_years_on(job)
        if latest is some(loss) { earlier = (max(loss, earlier?.0 else 0), year) }
        (latest, year) = (none, year + 4)
      }
      :save_and_open => job = json.decode<Job>(json.encode(job))
      :read(inspection, loss) => {
        job.mark([id(1, 1)], :reading(inspection, loss))
        if inspection == :latest { latest = loss } else { earlier = loss.map(it => (it, year - 4)) }
      }
      :plug(plug) => job.mark([id(1, 1)], :plug(plug))
    }

    readings = job.record(id(1, 1)).readings
    expect readings.earlier.map(it => (it, readings.date_of(:earlier, job.schedule).year))
      == earlier
  }
}

// With few losses, a reading is often repeated.
type Chore = roll_over | read(Inspection, Sixes?) | choose(FirstReadings) | move_earlier_inspection
type Sixes = Int where 0 <= it <= 4

test "through any work, an unread tube wears at the rate that a diary gives it" (
  chores: List<Chore>,
) {
  var job = blank_job()
  var diary = 0.0
  for chore in chores {
    before = copy job
    match chore {
      :roll_over => job = four_years_on(job)
      :read(inspection, sixes) =>
        job.mark([id(1, 1)], :reading(inspection, sixes.map(it => 6 * it)))
      :choose(first_readings) => job = job.revised(Job { ..job.setup(), first_readings })
      :move_earlier_inspection => {
        var moved = job.setup()
        moved.schedule.earlier = job.schedule.earlier.plus_days(1) else panic("that's a date")
        job = job.revised(moved)
      }
    }

    if chore == :roll_over {
      diary = points_a_year(before)
    } else if dated_earlier(job) != dated_earlier(before) {
      diary = 0.0
    }

    if job.record(id(1, 1)).readings.latest is none and dated_earlier(job) is some((loss, taken)) {
      lifetime = F64(loss) * 365.25 / F64(job.schedule.age_on(taken))
      expect points_a_year(job) == max(diary, lifetime)
    }
  }
}

fn dated_earlier(job: Job) -> (Loss, Date)? {
  readings = job.record(id(1, 1)).readings
  (try readings.earlier, readings.date_of(:earlier, job.schedule))
}

fn points_a_year(job: Job) -> F64 {
  trend = trend_of(job.record(id(1, 1)).readings, job.schedule, job.first_readings) else return 0.0
  trend.points_a_year()
}

test "an obstruction leaves no trace once it's cleared, or the next inspection starts" {
  var job = obstructed(three_tube_job(), [id(1, 3)])
  expect four_years_on(job) == four_years_on(three_tube_job())
  job.mark([id(1, 3)], :obstructed(false))
  expect job == three_tube_job()
  expect four_years_on(obstructed(blank_job(), [id(1, 1)])).records.is_empty()
}
