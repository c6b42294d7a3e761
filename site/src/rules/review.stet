// Checks a plugging plan, and lists all that stands in the way of signing it off.
import ./capacity { Flow, Tally, flow_of, pass_tally, tally_of }
import ./coverage { Coverage, coverage_of }
import ./job { Job, LeastProbed, Limits, Share }
import ./layout { TubeId }
import ./probing { Probe, tubes_to_probe }
import ./survey { Tube, tubes_of }

// `excess` is how many more plugs there are than the limit allows, and `shortfall` is how many more
// tubes have to be probed.
pub data PassReview {
  key number: Int,
  tally: Tally,
  excess: Int,
  coverage: Coverage,
  shortfall: Int,
}

pub data Review {
  passes: List<PassReview>,
  bundle: Tally,
  bundle_excess: Int,
  flow: Flow?,
  too_fast: List<Int>,
  coverage: Coverage,
  least_probed: LeastProbed,
  to_probe: List<Probe>,
}

pub fn review_of(job: Job, tubes: [Tube]) -> Review {
  // Every pass is checked by itself, and the bundle is checked as a whole.
  claim result.passes.size == job.layout.pass_count()
  claim every i in 0..result.passes.size {
    pass = result.passes[i]
    pass.number == i + 1
      and (pass.excess > 0)
        == is_overplugged(tubes.filter(tube => tube.pass == i + 1), job.limits.per_pass)
  }

  claim (result.bundle_excess > 0) == is_overplugged(tubes, job.limits.bundle)

  // The counts that are shown beside each limit are the ones that it was checked by.
  claim every i in 0..result.passes.size {
    is_count_of(result.passes[i].tally, tubes.filter(tube => tube.pass == i + 1))
  }

  claim is_count_of(result.bundle, tubes)

  // Each pass has to reach the least by itself.
  claim result.least_probed == job.limits.least_probed and result.coverage == coverage_of(tubes)
  claim every i in 0..result.passes.size {
    pass = result.passes[i]
    pass.coverage == coverage_of(tubes.filter(tube => tube.pass == i + 1))
      and (pass.shortfall > 0) == is_short(pass.coverage, job.limits.least_probed)
  }

  claim result.to_probe == tubes_to_probe(job, tubes)

  // Each open tube that's in doubt is counted, and under its own heading.
  claim result.bundle.condemned
    == tubes.count(tube => tube.plug == :open and tube.verdict is :spent | :failing)
  claim result.bundle.uninspected
    == tubes.count(tube => tube.plug == :open and tube.verdict == :uninspected)

  // A plan is never called ready while it leaves a tube in service that isn't known to last.
  claim if result.is_ready() {
    every tube in tubes { tube.plug != :open or tube.verdict.will_last }
  }

  // Nor is it held back by a tube that's plugged or lasts.
  claim if every tube in tubes { tube.plug != :open or tube.verdict.will_last } {
    result.bundle.condemned == 0 and result.bundle.uninspected == 0
  }

  claim if tubes.all(tube => not tube.is_unprobed()) {
    result.to_probe.is_empty() and result.passes.all(pass => pass.shortfall == 0)
  }

  passes = List.filled_by(job.layout.pass_count(), index => {
    tally = pass_tally(tubes, index + 1)
    coverage = coverage_of(tubes.filter(tube => tube.pass == index + 1))
    PassReview {
      number: index + 1,
      tally,
      excess: tally.excess(job.limits.per_pass),
      coverage,
      shortfall: coverage.shortfall(job.limits.least_probed),
    }
  })

  bundle = tally_of(tubes)
  flow = flow_of(passes.map(pass => pass.tally), job.tube_side)
  to_probe = tubes_to_probe(job, tubes)
  prove if to_probe.first() is some(probe) {
    tubes.any(tube => tube.id == probe.id and tube.is_unprobed())
  }

  Review {
    passes,
    bundle,
    bundle_excess: bundle.excess(job.limits.bundle),
    flow,
    too_fast: flow.map(it => it.passes_faster_than(job.limits.velocity)) else [],
    coverage: coverage_of(tubes),
    least_probed: job.limits.least_probed,
    to_probe,
  }
}

// A share's units are tenths of a percent.
spec fn is_overplugged(tubes: [Tube], limit: Share) -> Bool {
  tubes.count(tube => tube.plug != :open) * 1000 > tubes.size * limit.units
}

spec fn is_short(coverage: Coverage, least: LeastProbed) -> Bool {
  coverage.probed * 100 < least * (coverage.probed + coverage.unprobed)
}

spec fn is_count_of(tally: Tally, tubes: [Tube]) -> Bool {
  tally.tubes == tubes.size and tally.plugged == tubes.count(tube => tube.plug != :open)
}

// These two go all the way from a job's own records to the word "ready".
pub proof fn a_ready_plan_has_measured_each_open_tube(job: Job, id: TubeId) {
  require review_of(job, tubes_of(job)).is_ready()
  require job.layout.has(id) and job.record(id).plug == :open

  spec readings = job.record(id).readings
  claim readings.latest is some(loss) and max(loss, readings.earlier else 0) < job.limits.wall_loss
}

pub proof fn a_ready_or_accepted_plan_is_within_each_limit(job: Job, pass: Int) {
  require review_of(job, tubes_of(job)).is_ready()
    or review_of(job, tubes_of(job)).can_be_accepted()
  require 1 <= pass <= job.layout.pass_count()

  spec ids = job.layout.ids()
  spec own = in_pass(ids, job, pass)
  claim plugs_among(own, job) * 1000 <= own.size * job.limits.per_pass.units
  claim plugs_among(ids, job) * 1000 <= ids.size * job.limits.bundle.units

  tubes = tubes_of(job)
  the_survey_counts_the_records(job, ids, tubes, pass)
  prove review_of(job, tubes).passes[pass - 1].excess <= 0
}

proof fn the_survey_counts_the_records(job: Job, ids: [TubeId], tubes: [Tube], pass: Int) {
  require ids.size == tubes.size
  require every i, id in ids {
    job.layout.has(id)
      and tubes[i].pass == job.layout.pass_of(id)
      and tubes[i].plug == job.record(id).plug
  }

  spec own = tubes.filter(tube => tube.pass == pass)
  claim own.size == in_pass(ids, job, pass).size
  claim own.count(tube => tube.plug != :open) == plugs_among(in_pass(ids, job, pass), job)
  claim tubes.count(tube => tube.plug != :open) == plugs_among(ids, job)

  if ids.size > 0 {
    the_survey_counts_the_records(job, ids[1..], tubes[1..], pass)
  }
}

spec fn in_pass(ids: [TubeId], job: Job, pass: Int) -> [TubeId] {
  ids.filter(id => job.layout.has(id) and job.layout.pass_of(id) == pass)
}

spec fn plugs_among(ids: [TubeId], job: Job) -> Int {
  ids.count(id => job.record(id).plug != :open)
}

pub type Concern =
  | condemned_open(count: Int)
  | pass_over(pass: Int, excess: Int)
  | bundle_over(excess: Int)
  | no_flow
  | too_fast(pass: Int)
  | uninspected_open(count: Int)
  | pass_short(pass: Int, shortfall: Int)
  | left_to_probe(count: Int)

pub fn Review.concerns(self) -> List<Concern> {
  claim every pass in @passes {
    if pass.excess > 0 { result.has(:pass_over(pass.number, pass.excess)) }
  }

  claim if @bundle_excess > 0 { result.has(:bundle_over(@bundle_excess)) }
  claim if @bundle.condemned > 0 { result.has(:condemned_open(@bundle.condemned)) }
  claim if @bundle.uninspected > 0 { result.has(:uninspected_open(@bundle.uninspected)) }
  claim if @flow is none { result.has(:no_flow) }
  claim every pass in @too_fast { result.has(:too_fast(pass)) }

  // The probing is a concern only in a sample. In a full inspection, it would count the same open
  // tubes as those above.
  claim every pass in @passes {
    if @least_probed < 100 and pass.shortfall > 0 {
      result.has(:pass_short(pass.number, pass.shortfall))
    }
  }

  claim if @least_probed < 100 and not @to_probe.is_empty() {
    result.has(:left_to_probe(@to_probe.size))
  }

  claim every concern in result {
    match concern {
      :pass_over(number, excess) =>
        excess > 0 and @passes.any(pass => pass.number == number and pass.excess == excess)
      :bundle_over(excess) => excess > 0 and excess == @bundle_excess
      :pass_short(number, shortfall) => @least_probed < 100
        and shortfall > 0
        and @passes.any(pass => pass.number == number and pass.shortfall == shortfall)
      :left_to_probe(count) => @least_probed < 100 and count > 0 and count == @to_probe.size
      :condemned_open(_) => @bundle.condemned > 0
      :uninspected_open(_) => @bundle.uninspected > 0
      :no_flow => @flow is none
      :too_fast(pass) => @too_fast.has(pass)
    }
  }

  if @is_sampling() { @plugging_concerns() + @probing_concerns() } else { @plugging_concerns() }
}

// A least of 100 asks for a full inspection, and anything less for a sample.
fn Review.is_sampling(self) -> Bool { @least_probed < 100 }

// What's wrong with the tubes that are plugged, and with those that are left open.
fn Review.plugging_concerns(self) -> List<Concern> {
  var concerns = List<Concern>()
  if @bundle.condemned > 0 { concerns.push(:condemned_open(@bundle.condemned)) }
  for pass in @passes {
    if pass.excess > 0 { concerns.push(:pass_over(pass.number, pass.excess)) }
  }

  if @bundle_excess > 0 { concerns.push(:bundle_over(@bundle_excess)) }
  if @flow is none { concerns.push(:no_flow) }
  for pass in @too_fast { concerns.push(:too_fast(pass)) }
  if @bundle.uninspected > 0 { concerns.push(:uninspected_open(@bundle.uninspected)) }
  concerns
}

// What the probing still lacks. Obstructions can leave a pass short with nothing left to probe.
fn Review.probing_concerns(self) -> List<Concern> {
  var concerns = List<Concern>()
  for pass in @passes {
    if pass.shortfall > 0 { concerns.push(:pass_short(pass.number, pass.shortfall)) }
  }

  if not @to_probe.is_empty() { concerns.push(:left_to_probe(@to_probe.size)) }
  concerns
}

pub fn Review.is_ready(self) -> Bool {
  claim result
    == (@bundle.condemned == 0
      and @bundle.uninspected == 0
      and @bundle_excess <= 0
      and @passes.all(pass => pass.excess <= 0)
      and @flow is not none
      and @too_fast.is_empty()
      and (@least_probed == 100
        or (@passes.all(pass => pass.shortfall <= 0) and @to_probe.is_empty())))

  @concerns().is_empty()
}

// Whether the plan can be accepted on its sample: the probing is done, and the uninspected tubes
// are all that's wrong. It still isn't ready.
pub fn Review.can_be_accepted(self) -> Bool {
  claim result
    == (@bundle.uninspected > 0
      and @to_probe.is_empty()
      and @bundle.condemned == 0
      and @bundle_excess <= 0
      and @passes.all(pass => pass.excess <= 0)
      and @flow is not none
      and @too_fast.is_empty()
      and @passes.all(pass => pass.shortfall <= 0))

  @probing_concerns().is_empty() and @plugging_concerns() is [:uninspected_open(_)]
}

pub fn Concern.sentence(self) -> Text {
  match self {
    :condemned_open(count) => "{open_tubes(count)} won’t last to the next shutdown."
    :pass_over(pass, excess) => "Pass {pass} is {plugs(excess)} over its limit."
    :bundle_over(excess) => "The bundle is {plugs(excess)} over its limit."
    :no_flow => "A pass is fully plugged, so nothing can flow."
    :too_fast(pass) => "Pass {pass} runs faster than the velocity limit."
    :uninspected_open(count) =>
      "{open_tubes(count)} missed the latest inspection, and can’t be counted as sound."
    :pass_short(pass, shortfall) =>
      "Pass {pass} is {shortfall.with_noun("tube", "tubes")} short of the least to probe."
    :left_to_probe(count) => "{count.with_noun("tube is", "tubes are")} left to probe."
  }
}

fn open_tubes(count: Int) -> Text { count.with_noun("open tube", "open tubes") }
fn plugs(count: Int) -> Text { count.with_noun("plug", "plugs") }
