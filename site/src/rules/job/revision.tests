import ../fixtures { blank_job, id }

test "a smaller layout keeps the records of the tubes that it still has" {
  var job = blank_job()
  job.mark([id(1, 1), id(4, 15)], :plug(:planned))
  expect job.with_layout(Layout { rows: [3] }).records.keys() == [id(1, 1)]
}
