import ./fixtures { blank_job, id }

test "a plug at the top left of the front is at the top right of the rear" {
  var job = blank_job()
  job.mark([id(1, 1)], :plug(:planned))
  front = spots(tubes_of(job), :front).filter(spot => spot.tube.is_plugged())
  rear = spots(tubes_of(job), :rear).filter(spot => spot.tube.is_plugged())
  expect front.map(spot => (spot.tube.id, spot.at)) == [(id(1, 1), Point { x: -135, y: -46 })]
  expect rear.map(spot => (spot.tube.id, spot.at)) == [(id(1, 1), Point { x: 135, y: -46 })]
}
