import ./fixtures { blank_job, id, measure }

test "a mark changes one thing about a tube, and erasing leaves no trace" {
  var job = blank_job()
  measure(edit job, [id(1, 2)], 10, 30)
  job.mark([id(1, 2)], :plug(:planned))
  expect job.record(id(1, 2))
    == Record { readings: Readings { earlier: 10, latest: 30 }, plug: :planned }

  measure(edit job, [id(1, 2)], none, none)
  job.mark([id(1, 2)], :plug(:open))
  expect job == blank_job()
}

test "an old plug isn't planned again" {
  expect Record { plug: :existing }.marked(:plug(:planned)).plug == :existing
  expect Record { plug: :existing }.marked(:plug(:open)).plug == :open
}

test "a smaller layout keeps the records of the tubes that it still has" {
  var job = blank_job()
  job.mark([id(1, 1), id(4, 15)], :plug(:planned))
  expect job.with_layout(Layout { rows: [3] }).records.keys() == [id(1, 1)]
}

test "a saved job reads back, unless it has a plug on a tube that doesn't exist" {
  var job = blank_job()
  job.mark([id(4, 15)], :plug(:planned))
  saved = json.encode(job)
  expect json.try_decode<Job>(saved) == job
  expect json.try_decode<Job>(saved.replace(`"tube":15`, `"tube":16`)) is none
}

test "a reading outlasts the inspections that miss its tube" {
  var job = blank_job()
  measure(edit job, [id(1, 1)], 55, none)
  measure(edit job, [id(1, 2)], none, 0)
  job.mark([id(1, 3)], :plug(:planned))
  later = job.rolled_over().rolled_over()
  expect later.record(id(1, 1)) == Record { readings: Readings { earlier: 55 } }
  expect later.record(id(1, 2)) == Record { readings: Readings { earlier: 0 } }
  expect later.record(id(1, 3)) == Record { plug: :existing }
}

test "a job file is refused if its dates, numbers or layout make no sense" {
  var job = blank_job()
  measure(edit job, [id(1, 1)], 10, 30)
  (good, bad) = each(
    ("2031-01-01", "2027-01-01"),
    (`"latest":30`, `"latest":-30`),
    (`"per_pass":15.0`, `"per_pass":150.0`),
    (`"partitions":[2]`, `"partitions":[4]`),
    (`"partitions":[2]`, `"partitions":[2,2]`),
  )
  expect json.try_decode<Job>(json.encode(job).replace(good, bad)) is none
}
