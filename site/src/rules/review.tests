import ./fixtures { blank_job, id, measure, sound_job }
import ./survey { tubes_of }

// Plugs the first tubes of each pass of a sound bundle.
fn plugged(in_first: Int, in_second: Int) -> Job {
  var job = sound_job()
  ids = job.layout.ids()
  job.mark(ids[..in_first], :plug(:planned))
  job.mark(ids[20..20 + in_second], :plug(:existing))
  job
}

fn reviewed(job: Job) -> Review { review_of(job, tubes_of(job)) }

test "a plan that's exactly at its limits is ready" {
  expect reviewed(plugged(3, 2)).is_ready()
  expect reviewed(plugged(1, 4)).is_ready()
}

test "one pass can be over its limit while the bundle is within its own" {
  expect reviewed(plugged(4, 0)).concerns() == [:pass_over(1, 1)]
  expect reviewed(plugged(0, 5)).concerns() == [:pass_over(2, 1)]
}

test "the bundle can be over its limit while each pass is within its own" {
  expect reviewed(plugged(3, 4)).concerns() == [:bundle_over(2)]
}

test "uninspected and condemned tubes hold a plan back until they're plugged" {
  expect reviewed(blank_job()).concerns() == [:uninspected_open(50)]

  var job = sound_job()
  measure(edit job, [id(1, 1)], 0, none)
  measure(edit job, [id(3, 1), id(3, 2)], 10, 30)
  expect reviewed(job).concerns() == [:condemned_open(2), :uninspected_open(1)]
  job.mark([id(1, 1), id(3, 1), id(3, 2)], :plug(:planned))
  expect reviewed(job).is_ready()
}

// 0.01 m³/s through one bore of 314.16 mm² is 31.83 m/s, which the open tubes of a pass share.
test "plugs speed up their own pass" {
  flow = reviewed(plugged(4, 0)).flow else panic("both passes are open")
  expect flow.passes.map(pass => pass.velocity.to_fixed(3)) == ["1.989", "1.061"]
  expect flow.passes.map(pass => pass.speedup) == [1.25, 1.0]
  expect flow.friction.to_fixed(2) == "1.33"
  expect reviewed(plugged(6, 0)).too_fast == []
  expect reviewed(plugged(7, 0)).too_fast == [1]
}

test "a fully plugged pass stops the flow" {
  expect reviewed(plugged(20, 0)).concerns() == [:pass_over(1, 17), :bundle_over(15), :no_flow]
}

test "lost capacity is rounded up" {
  review = reviewed(plugged(3, 1))
  expect review.passes.map(pass => "{pass.tally.lost()}") == ["15.0", "3.4"]
  expect review.bundle.lost() == 8
}
