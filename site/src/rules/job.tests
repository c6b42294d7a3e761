import ./fixtures {
  blank_job, four_years_on, id, fast_wear_job, measure, new_year, obstructed, round_schedule,
  short_sample_job, three_tube_job,
}
import ./wear { Rate }

test "a mark changes one thing about a tube, and erasing leaves no trace" {
  var job = blank_job()
  measure(edit job, [id(1, 2)], 10, 30)
  job.mark([id(1, 2)], :plug(:planned))
  expect job.record(id(1, 2))
    == Record { readings: Readings { earlier: 10, latest: 30 }, plug: :planned }

  measure(edit job, [id(1, 2)], none, none)
  job.mark([id(1, 2)], :plug(:open))
  expect job == blank_job()
}

test "an old plug isn't planned again" {
  expect Record { plug: :existing }.marked(:plug(:planned), round_schedule).plug == :existing
  expect Record { plug: :existing }.marked(:plug(:open), round_schedule).plug == :open
}

test "a smaller layout keeps the records of the tubes that it still has" {
  var job = blank_job()
  job.mark([id(1, 1), id(4, 15)], :plug(:planned))
  expect job.with_layout(Layout { rows: [3] }).records.keys() == [id(1, 1)]
}

test "a saved job reads back, unless it has a plug on a tube that doesn't exist" {
  var job = blank_job()
  job.mark([id(4, 15)], :plug(:planned))
  saved = json.encode(job)
  expect json.try_decode<Job>(saved) == job
  expect json.try_decode<Job>(saved.replace(`"tube":15`, `"tube":16`)) is none
}

test "a reading outlasts the inspections that miss its tube" {
  var job = blank_job()
  measure(edit job, [id(1, 1)], 55, none)
  measure(edit job, [id(1, 2)], none, 0)
  job.mark([id(1, 3)], :plug(:planned))
  later = four_years_on(four_years_on(job))
  expect later.record(id(1, 1)) == Record {
    readings: Readings {
      earlier: 55,
      kept_from: new_year(2023),
      kept_rate: Rate { gain: 55, days: 2922 },
    },
  }

  expect later.record(id(1, 2)) == Record {
    readings: Readings {
      earlier: 0,
      kept_from: new_year(2027),
      kept_rate: Rate { gain: 0, days: 4383 },
    },
  }

  expect later.record(id(1, 3)) == Record { plug: :existing }
}

test "a job file is refused if its dates, numbers or layout make no sense" {
  var job = blank_job()
  measure(edit job, [id(1, 1)], 10, 30)
  (good, bad) = each(
    ("2031-01-01", "2027-01-01"),
    (`"latest":30`, `"latest":-30`),
    (`"per_pass":15.0`, `"per_pass":150.0`),
    (`"least_probed":100`, `"least_probed":0`),
    (`"partitions":[2]`, `"partitions":[4]`),
    (`"partitions":[2]`, `"partitions":[2,2]`),
  )
  expect json.try_decode<Job>(json.encode(job).replace(good, bad)) is none
}

type Step = roll_over | save_and_open | read(Inspection, Loss?) | plug(Plug)

test "through any work, an earlier reading has the year that a diary gives it" (steps: List<Step>) {
  var job = blank_job()
  var earlier: (Loss, Int)? = none
  var latest: Loss? = none
  var year = 2027
  for step in steps {
    match step {
      :roll_over => {
        job = four_years_on(job)
        if latest is some(loss) { earlier = (max(loss, earlier?.0 else 0), year) }
        (latest, year) = (none, year + 4)
      }
      :save_and_open => job = json.decode<Job>(json.encode(job))
      :read(inspection, loss) => {
        job.mark([id(1, 1)], :reading(inspection, loss))
        if inspection == :latest { latest = loss } else { earlier = loss.map(it => (it, year - 4)) }
      }
      :plug(plug) => job.mark([id(1, 1)], :plug(plug))
    }

    readings = job.record(id(1, 1)).readings
    expect readings.earlier.map(it => (it, readings.date_of(:earlier, job.schedule).year))
      == earlier
  }
}

// With few losses, a reading is often repeated.
type Chore = roll_over | read(Inspection, Sixes?) | choose(FirstReadings) | move_earlier_inspection
type Sixes = Int where 0 <= it <= 4

test "through any work, an unread tube wears at the rate that a diary gives it" (
  chores: List<Chore>,
) {
  var job = blank_job()
  var diary = 0.0
  for chore in chores {
    before = copy job
    match chore {
      :roll_over => job = four_years_on(job)
      :read(inspection, sixes) =>
        job.mark([id(1, 1)], :reading(inspection, sixes.map(it => 6 * it)))
      :choose(first_readings) => job = job.revised(Job { ..job.setup(), first_readings })
      :move_earlier_inspection => {
        var moved = job.setup()
        moved.schedule.earlier = job.schedule.earlier.plus_days(1) else panic("that's a date")
        job = job.revised(moved)
      }
    }

    if chore == :roll_over {
      diary = points_a_year(before)
    } else if dated_earlier(job) != dated_earlier(before) {
      diary = 0.0
    }

    if job.record(id(1, 1)).readings.latest is none and dated_earlier(job) is some((loss, taken)) {
      lifetime = F64(loss) * 365.25 / F64(job.schedule.age_on(taken))
      expect points_a_year(job) == max(diary, lifetime)
    }
  }
}

fn dated_earlier(job: Job) -> (Loss, Date)? {
  readings = job.record(id(1, 1)).readings
  (try readings.earlier, readings.date_of(:earlier, job.schedule))
}

fn points_a_year(job: Job) -> F64 {
  trend = trend_of(job.record(id(1, 1)).readings, job.schedule, job.first_readings) else return 0.0
  trend.points_a_year()
}

test "a job file is refused if a kept rate makes no sense" {
  saved = json.encode(four_years_on(fast_wear_job()))
  (good, bad) = each(
    (`"days":1461`, `"days":0`),
    (`"days":1461`, `"days":9000000000000000000`),
    (`"gain":24`, `"gain":-24`),
    (`"earlier":24,`, ""),
  )
  expect json.try_decode<Job>(saved) is not none
  expect json.try_decode<Job>(saved.replace(good, bad)) is none
}

test "a job file is refused if a kept reading's date makes no sense" {
  saved = json.encode(four_years_on(three_tube_job()))
  (good, bad) =
    each(("2023-01-01", "2015-01-01"), ("2023-01-01", "2027-01-02"), (`"earlier":25,`, ""))
  expect json.try_decode<Job>(saved) is not none
  expect json.try_decode<Job>(saved.replace(good, bad)) is none
}

test "a job that was saved before readings had dates opens as it did" {
  saved = """
    \{"tag":"E-9","layout":\{"rows":[3]},"tube_side":\{"flow":5.00,"bore":19.86},"schedule":
    \{"installed":"2015-01-01","earlier":"2027-01-01","latest":"2031-01-01","shutdown":"2035-01-01"},
    "records":[[\{"row":1,"tube":3},\{"readings":\{"earlier":25,"latest":38},"plug":"open"}]]}
    """
  job = json.decode<Job>(saved)
  expect job.limits.least_probed == 100 and job.first_readings == :since_earlier
  trend = trend_of(job.record(id(1, 3)).readings, job.schedule, job.first_readings)
    else panic("it's measured")
  expect trend.loss_at(job.schedule.age_on(job.schedule.shutdown)) == 51
}

test "an obstruction outlasts a blank, an earlier reading and a plug, but not a latest reading" {
  record = Record {}.marked(:obstructed(true), round_schedule)
  for mark in [Mark.reading(:latest, none), :reading(:earlier, 5), :plug(:planned)] {
    expect record.marked(mark, round_schedule).readings.is_obstructed
  }

  expect record.marked(:reading(:latest, 0), round_schedule)
    == Record { readings: Readings { latest: 0 } }
}

test "an obstruction leaves no trace once it's cleared, or the next inspection starts" {
  var job = obstructed(three_tube_job(), [id(1, 3)])
  expect four_years_on(job) == four_years_on(three_tube_job())
  job.mark([id(1, 3)], :obstructed(false))
  expect job == three_tube_job()
  expect four_years_on(obstructed(blank_job(), [id(1, 1)])).records.is_empty()
}

test "a tube with a latest reading can't be obstructed, even by a file" {
  expect obstructed(three_tube_job(), [id(1, 1)]) == three_tube_job()
  saved = json.encode(obstructed(three_tube_job(), [id(1, 3)]))
  expect json.decode<Job>(saved).record(id(1, 3)).readings.is_obstructed
  expect json.try_decode<Job>(saved.replace(`"earlier":25`, `"latest":0`)) is none
}

test "a job that was saved before obstructions opens with none, and is saved as it was" {
  saved = """
    \{"tag":"E-9","service":"",
    "layout":\{"rows":[5,4,5,4],"partitions":[2],"is_split":false,"first_pass":"top_left"},"schedule":
    \{"installed":"2015-01-01","earlier":"2023-01-01","latest":"2027-01-01","shutdown":"2031-01-01"},
    "limits":\{"wall_loss":50,"per_pass":15.0,"bundle":10.0,"velocity":2.40,"least_probed":30},
    "first_readings":"since_earlier","tube_side":\{"flow":5.00,"bore":19.86},"records":[
    [\{"row":1,"tube":1},\{"readings":\{"earlier":5,"latest":6},"plug":"open"}],
    [\{"row":1,"tube":3},\{"readings":\{"earlier":5,"latest":6},"plug":"open"}],
    [\{"row":1,"tube":5},\{"readings":\{"earlier":5,"latest":6},"plug":"open"}],
    [\{"row":2,"tube":1},\{"readings":\{"earlier":5,"latest":6},"plug":"open"}],
    [\{"row":2,"tube":4},\{"readings":\{"earlier":5,"latest":6},"plug":"open"}],
    [\{"row":4,"tube":1},\{"readings":\{"earlier":5,"latest":6},"plug":"open"}]]}
    """
  expect json.decode<Job>(saved) == short_sample_job()
  expect json.encode(short_sample_job()) == saved.replace("\n", "")
}
