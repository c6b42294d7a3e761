import ./fixtures { blank_job, id, measure }

test "a mark changes one thing about a tube, and erasing leaves no trace" {
  var job = blank_job()
  measure(edit job, [id(1, 2)], 10, 30)
  job.mark([id(1, 2)], :plug(:planned))
  expect job.record(id(1, 2))
    == Record { readings: Readings { earlier: 10, latest: 30 }, plug: :planned }

  measure(edit job, [id(1, 2)], none, none)
  job.mark([id(1, 2)], :plug(:open))
  expect job == blank_job()
}

test "an old plug isn't planned again" {
  expect Record { plug: :existing }.marked(:plug(:planned)).plug == :existing
  expect Record { plug: :existing }.marked(:plug(:open)).plug == :open
}

test "a smaller layout keeps the records of the tubes that it still has" {
  var job = blank_job()
  job.mark([id(1, 1), id(4, 15)], :plug(:planned))
  expect job.with_layout(Layout { rows: [3] }).records.keys() == [id(1, 1)]
}

test "a saved job reads back, unless it has a plug on a tube that doesn't exist" {
  var job = blank_job()
  job.mark([id(4, 15)], :plug(:planned))
  saved = json.encode(job)
  expect json.try_decode<Job>(saved) == job
  expect json.try_decode<Job>(saved.replace(`"tube":15`, `"tube":16`)) is none
}

test "a reading outlasts the inspections that miss its tube" {
  var job = blank_job()
  measure(edit job, [id(1, 1)], 55, none)
  measure(edit job, [id(1, 2)], none, 0)
  job.mark([id(1, 3)], :plug(:planned))
  later = job.rolled_over().rolled_over()
  expect later.record(id(1, 1)) == Record { readings: Readings { earlier: 55 } }
  expect later.record(id(1, 2)) == Record { readings: Readings { earlier: 0 } }
  expect later.record(id(1, 3)) == Record { plug: :existing }
}
