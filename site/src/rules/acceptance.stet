// Lets someone accept a plan on a sample, and holds the acceptance to the plan that they saw.
import codec
import json
import sha256
import unicode
import ./coverage { coverage_of }
import ./job { Acceptance, Job, LeastProbed, Limits }
import ./probing { tubes_to_probe }
import ./problem { Problem }
import ./review { review_of }
import ./survey { tubes_of }

// `seen` is the job that the person was looking at, and `job` is the one that's saved now.
pub fn accepted(job: Job, seen: Job, name: Str) -> Job {
  claim succeeds == (job == seen and unicode.trim(name) != "" and qualifies(job))
  claim if succeeds {
    identical(result, Job { ..job, acceptance: result.acceptance })
  }

  claim if succeeds {
    result.acceptance == Acceptance { name: unicode.trim(name), digest: digest_of(job) }
  }

  if job != seen {
    fail Problem("This job has changed. Cancel, check the plan, and start this again.")
  }

  if unicode.trim(name) == "" {
    fail Problem("Enter the name of whoever accepts the sample.")
  }

  if not qualifies(job) { fail Problem("This plan can’t be accepted on its sample.") }
  Job { ..job, acceptance: Acceptance { name: unicode.trim(name), digest: digest_of(job) } }
}

// A file can say anything, so an acceptance is checked afresh before it's shown.
pub fn accepted_by(job: Job) -> Text? {
  claim (result is not none)
    == (job.acceptance is some(given)
      and unicode.trim(given.name) != ""
      and given.digest == digest_of(job)
      and qualifies(job))
  claim if result is some(name) { job.acceptance?.name == name }

  acceptance = try job.acceptance
  if unicode.trim(acceptance.name) == "" or acceptance.digest != digest_of(job) { return none }
  if qualifies(job) { acceptance.name } else { none }
}

// Whatever a file says, a plan shows as accepted only if all of these hold, and it's never ready
// too.
pub proof fn an_accepted_plan_qualifies(job: Job) {
  require accepted_by(job) is not none

  spec tubes = tubes_of(job)
  spec review = review_of(job, tubes)
  claim review.can_be_accepted() and not review.is_ready()
  claim tubes_to_probe(job, tubes).is_empty()
  claim every pass in 1..=job.layout.pass_count() {
    coverage = coverage_of(tubes.filter(tube => tube.pass == pass))
    coverage.probed * 100 >= job.limits.least_probed * (coverage.probed + coverage.unprobed)
  }

  claim every tube in tubes { tube.plug != :open or not tube.verdict.needs_plug }

  // The number that's shown counts every open tube that isn't known to last.
  claim review.bundle.uninspected
    == tubes.count(tube => tube.plug == :open and not tube.verdict.will_last)

  prove every pass in 1..=job.layout.pass_count() { review.passes[pass - 1].shortfall <= 0 }
}

// Neither an acceptance nor the least to probe has any say in how a tube is judged or drawn.
pub proof fn a_sample_clears_no_tube(job: Job, acceptance: Acceptance?, least_probed: LeastProbed) {
  claim tubes_of(Job { ..job, acceptance, limits: Limits { ..job.limits, least_probed } })
    == tubes_of(job)
}

fn qualifies(job: Job) -> Bool { review_of(job, tubes_of(job)).can_be_accepted() }

// The records are taken in the order of their numbers, whatever order a file has them in.
fn digest_of(job: Job) -> Text {
  records = job.layout.ids().map(id => job.record(id))
  codec.hex(sha256.sha256(json.encode(job.setup()) + json.encode(records)))
}

// What's saved after an edit. The acceptance is dropped, and not just left to mismatch, so that
// typing the old value again doesn't bring it back.
pub fn after_edit(before: Job, edited: Job) -> Job {
  claim result.has_same_setup(edited) and result.records == edited.records
  claim if before.has_same_setup(edited) and before.records == edited.records {
    identical(result, before)
  } else {
    result.acceptance is none
  }

  if edited.has_same_setup(before) and edited.records == before.records { return before }
  Job { ..edited, acceptance: none }
}
