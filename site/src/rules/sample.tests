import ./review { review_of }
import ./survey { tubes_of }

test "plugging the sample's worn tubes breaks the limit of pass 1, but not the bundle's" {
  var job = sample_job()
  condemned = tubes_of(job).filter(tube => tube.is_open_but_condemned())
  job.mark(condemned.map(tube => tube.id), :plug(:planned))
  review = review_of(job, tubes_of(job))
  expect review.passes.map(pass => pass.excess > 0) == [true, false, false, false]
  expect review.bundle_excess == 0
}
