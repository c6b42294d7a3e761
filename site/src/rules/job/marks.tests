import ../fixtures { blank_job, id, measure, obstructed, round_schedule }

test "a mark changes one thing about a tube, and erasing leaves no trace" {
  var job = blank_job()
  measure(edit job, [id(1, 2)], 10, 30)
  job.mark([id(1, 2)], :plug(:planned))
  expect job.record(id(1, 2))
    == Record { readings: Readings { earlier: 10, latest: 30 }, plug: :planned }

  measure(edit job, [id(1, 2)], none, none)
  job.mark([id(1, 2)], :plug(:open))
  expect job == blank_job()
}

test "an old plug isn't planned again" {
  expect Record { plug: :existing }.marked(:plug(:planned), round_schedule).plug == :existing
  expect Record { plug: :existing }.marked(:plug(:open), round_schedule).plug == :open
}

test "an obstruction outlasts a blank, an earlier reading and a plug, but not a latest reading" {
  record = Record {}.marked(:obstructed(true), round_schedule)
  for mark in [Mark.reading(:latest, none), :reading(:earlier, 5), :plug(:planned)] {
    expect record.marked(mark, round_schedule).readings.is_obstructed
  }

  expect record.marked(:reading(:latest, 0), round_schedule)
    == Record { readings: Readings { latest: 0 } }
}
