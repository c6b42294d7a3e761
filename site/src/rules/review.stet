// Checks a plugging plan, and lists all that stands in the way of signing it off.
import ./capacity { Flow, Tally, flow_of, pass_tally, tally_of }
import ./job { Job, Limits, Share }
import ./survey { Tube }

// `excess` is how many more plugs there are than the limit allows.
pub data PassReview { key number: Int, tally: Tally, excess: Int }

pub data Review {
  passes: List<PassReview>,
  bundle: Tally,
  bundle_excess: Int,
  flow: Flow?,
  too_fast: List<Int>,
}

pub fn review_of(job: Job, tubes: [Tube]) -> Review {
  // Every pass is checked by itself, and the bundle is checked as a whole.
  claim result.passes.size == job.layout.pass_count()
  claim every i in 0..result.passes.size {
    pass = result.passes[i]
    pass.number == i + 1
      and (pass.excess > 0)
        == is_overplugged(tubes.filter(tube => tube.pass == i + 1), job.limits.per_pass)
  }

  claim (result.bundle_excess > 0) == is_overplugged(tubes, job.limits.bundle)

  // A plan is never called ready while it leaves a tube in service that isn't known to last.
  claim if result.is_ready() {
    every tube in tubes { tube.plug != :open or tube.verdict.will_last }
  }

  passes = List.filled_by(job.layout.pass_count(), index => {
    tally = pass_tally(tubes, index + 1)
    PassReview { number: index + 1, tally, excess: tally.excess(job.limits.per_pass) }
  })

  bundle = tally_of(tubes)
  flow = flow_of(passes.map(pass => pass.tally), job.tube_side)
  Review {
    passes,
    bundle,
    bundle_excess: bundle.excess(job.limits.bundle),
    flow,
    too_fast: flow.map(it => it.passes_faster_than(job.limits.velocity)) else [],
  }
}

// A share's units are tenths of a percent.
spec fn is_overplugged(tubes: [Tube], limit: Share) -> Bool {
  tubes.count(tube => tube.plug != :open) * 1000 > tubes.size * limit.units
}

pub type Concern =
  | condemned_open(count: Int)
  | pass_over(pass: Int, excess: Int)
  | bundle_over(excess: Int)
  | no_flow
  | too_fast(pass: Int)
  | uninspected_open(count: Int)

pub fn Review.concerns(self) -> List<Concern> {
  claim every pass in @passes {
    if pass.excess > 0 { result.has(:pass_over(pass.number, pass.excess)) }
  }

  claim if @bundle_excess > 0 { result.has(:bundle_over(@bundle_excess)) }

  var concerns = List<Concern>()
  if @bundle.condemned > 0 { concerns.push(:condemned_open(@bundle.condemned)) }
  for pass in @passes {
    if pass.excess > 0 { concerns.push(:pass_over(pass.number, pass.excess)) }
  }

  if @bundle_excess > 0 { concerns.push(:bundle_over(@bundle_excess)) }
  if @flow is none { concerns.push(:no_flow) }
  for pass in @too_fast { concerns.push(:too_fast(pass)) }
  if @bundle.uninspected > 0 { concerns.push(:uninspected_open(@bundle.uninspected)) }
  concerns
}

pub fn Review.is_ready(self) -> Bool {
  claim result
    == (@bundle.condemned == 0
      and @bundle.uninspected == 0
      and @bundle_excess <= 0
      and @passes.all(pass => pass.excess <= 0)
      and @flow is not none
      and @too_fast.is_empty())

  @concerns().is_empty()
}

pub fn Concern.sentence(self) -> Text {
  match self {
    :condemned_open(count) => "{open_tubes(count)} won’t last to the next shutdown."
    :pass_over(pass, excess) => "Pass {pass} is {plugs(excess)} over its limit."
    :bundle_over(excess) => "The bundle is {plugs(excess)} over its limit."
    :no_flow => "A pass is fully plugged, so nothing can flow."
    :too_fast(pass) => "Pass {pass} runs faster than the velocity limit."
    :uninspected_open(count) =>
      "{open_tubes(count)} missed the latest inspection, and can’t be counted as sound."
  }
}

fn open_tubes(count: Int) -> Text { count.with_noun("open tube", "open tubes") }
fn plugs(count: Int) -> Text { count.with_noun("plug", "plugs") }
