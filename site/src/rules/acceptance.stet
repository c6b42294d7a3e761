// Lets someone accept a plan on a sample, and holds the acceptance to the plan that they saw.
import codec
import json
import sha256
import unicode
import ./job { Acceptance, Job }
import ./problem { Problem }
import ./review { review_of }
import ./survey { tubes_of }

// `seen` is the job that the person was looking at, and `job` is the one that's saved now.
pub fn accepted(job: Job, seen: Job, name: Str) -> Job {
  claim succeeds == (job == seen and unicode.trim(name) != "" and qualifies(job))
  claim if succeeds {
    identical(result, Job { ..job, acceptance: result.acceptance })
  }

  claim if succeeds { result.acceptance?.name == unicode.trim(name) }

  if job != seen {
    fail Problem("This job has changed. Cancel, check the plan, and start this again.")
  }

  if unicode.trim(name) == "" {
    fail Problem("Enter the name of whoever accepts the sample.")
  }

  if not qualifies(job) { fail Problem("This plan can’t be accepted on its sample.") }
  Job { ..job, acceptance: Acceptance { name: unicode.trim(name), digest: digest_of(job) } }
}

// A file can say anything, so an acceptance is checked afresh before it's shown.
pub fn accepted_by(job: Job) -> Text? {
  claim (result is not none)
    == (job.acceptance is some(given)
      and unicode.trim(given.name) != ""
      and given.digest == digest_of(job)
      and qualifies(job))
  claim if result is some(name) { job.acceptance?.name == name }

  acceptance = try job.acceptance
  if unicode.trim(acceptance.name) == "" or acceptance.digest != digest_of(job) { return none }
  if qualifies(job) { acceptance.name } else { none }
}

fn qualifies(job: Job) -> Bool { review_of(job, tubes_of(job)).can_be_accepted() }

// The records are taken in the order of their numbers, whatever order a file has them in.
fn digest_of(job: Job) -> Text {
  records = job.layout.ids().map(id => job.record(id))
  codec.hex(sha256.sha256(json.encode(job.setup()) + json.encode(records)))
}

// What's saved after an edit. The acceptance is dropped, and not just left to mismatch, so that
// typing the old value again doesn't bring it back.
pub fn after_edit(before: Job, edited: Job) -> Job {
  claim result.has_same_setup(edited) and result.records == edited.records
  claim if before.has_same_setup(edited) and before.records == edited.records {
    identical(result, before)
  } else {
    result.acceptance is none
  }

  if edited.has_same_setup(before) and edited.records == before.records { return before }
  Job { ..edited, acceptance: none }
}
