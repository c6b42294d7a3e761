import ./fixtures { blank_job, four_years_on, id, measure, new_year, three_tube_job }

test "a mark changes one thing about a tube, and erasing leaves no trace" {
  var job = blank_job()
  measure(edit job, [id(1, 2)], 10, 30)
  job.mark([id(1, 2)], :plug(:planned))
  expect job.record(id(1, 2))
    == Record { readings: Readings { earlier: 10, latest: 30 }, plug: :planned }

  measure(edit job, [id(1, 2)], none, none)
  job.mark([id(1, 2)], :plug(:open))
  expect job == blank_job()
}

test "an old plug isn't planned again" {
  expect Record { plug: :existing }.marked(:plug(:planned)).plug == :existing
  expect Record { plug: :existing }.marked(:plug(:open)).plug == :open
}

test "a smaller layout keeps the records of the tubes that it still has" {
  var job = blank_job()
  job.mark([id(1, 1), id(4, 15)], :plug(:planned))
  expect job.with_layout(Layout { rows: [3] }).records.keys() == [id(1, 1)]
}

test "a saved job reads back, unless it has a plug on a tube that doesn't exist" {
  var job = blank_job()
  job.mark([id(4, 15)], :plug(:planned))
  saved = json.encode(job)
  expect json.try_decode<Job>(saved) == job
  expect json.try_decode<Job>(saved.replace(`"tube":15`, `"tube":16`)) is none
}

test "a reading outlasts the inspections that miss its tube" {
  var job = blank_job()
  measure(edit job, [id(1, 1)], 55, none)
  measure(edit job, [id(1, 2)], none, 0)
  job.mark([id(1, 3)], :plug(:planned))
  later = four_years_on(four_years_on(job))
  expect later.record(id(1, 1))
    == Record { readings: Readings { earlier: 55, kept_from: new_year(2023) } }
  expect later.record(id(1, 2))
    == Record { readings: Readings { earlier: 0, kept_from: new_year(2027) } }
  expect later.record(id(1, 3)) == Record { plug: :existing }
}

test "a job file is refused if its dates, numbers or layout make no sense" {
  var job = blank_job()
  measure(edit job, [id(1, 1)], 10, 30)
  (good, bad) = each(
    ("2031-01-01", "2027-01-01"),
    (`"latest":30`, `"latest":-30`),
    (`"per_pass":15.0`, `"per_pass":150.0`),
    (`"least_probed":100`, `"least_probed":0`),
    (`"partitions":[2]`, `"partitions":[4]`),
    (`"partitions":[2]`, `"partitions":[2,2]`),
  )
  expect json.try_decode<Job>(json.encode(job).replace(good, bad)) is none
}

type Step = roll_over | save_and_open | read(Inspection, Loss?) | plug(Plug)

test "through any work, an earlier reading has the year that a diary gives it" (steps: List<Step>) {
  var job = blank_job()
  var earlier: (Loss, Int)? = none
  var latest: Loss? = none
  var year = 2027
  for step in steps {
    match step {
      :roll_over => {
        job = four_years_on(job)
        if latest is some(loss) { earlier = (max(loss, earlier?.0 else 0), year) }
        (latest, year) = (none, year + 4)
      }
      :save_and_open => job = json.decode<Job>(json.encode(job))
      :read(inspection, loss) => {
        job.mark([id(1, 1)], :reading(inspection, loss))
        if inspection == :latest { latest = loss } else { earlier = loss.map(it => (it, year - 4)) }
      }
      :plug(plug) => job.mark([id(1, 1)], :plug(plug))
    }

    readings = job.record(id(1, 1)).readings
    expect readings.earlier.map(it => (it, readings.date_of(:earlier, job.schedule).year))
      == earlier
  }
}

test "a job file is refused if a kept reading's date makes no sense" {
  saved = json.encode(four_years_on(three_tube_job()))
  (good, bad) =
    each(("2023-01-01", "2015-01-01"), ("2023-01-01", "2027-01-02"), (`"earlier":25,`, ""))
  expect json.try_decode<Job>(saved) is not none
  expect json.try_decode<Job>(saved.replace(good, bad)) is none
}

test "a job that was saved before readings had dates opens as it did" {
  saved = """
    \{"tag":"E-9","layout":\{"rows":[3]},"tube_side":\{"flow":5.00,"bore":19.86},"schedule":
    \{"installed":"2015-01-01","earlier":"2027-01-01","latest":"2031-01-01","shutdown":"2035-01-01"},
    "records":[[\{"row":1,"tube":3},\{"readings":\{"earlier":25,"latest":38},"plug":"open"}]]}
    """
  job = json.decode<Job>(saved)
  expect job.limits.least_probed == 100 and job.first_readings == :since_earlier
  trend = trend_of(job.record(id(1, 3)).readings, job.schedule, job.first_readings)
    else panic("it's measured")
  expect trend.loss_at(job.schedule.age_on(job.schedule.shutdown)) == 51
}
