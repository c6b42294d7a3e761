import ./fixtures {
  accepted_job, four_years_on, id, measure, obstructed, sampled_job, short_sample_job,
}

type Flaw =
  | short_pass
  | watch_beside_unprobed
  | old_reading
  | condemned
  | pass_over
  | bundle_over
  | too_fast
  | least_of_100
  | all_inspected
  | short_and_obstructed
  | least_of_100_and_obstructed
  | old_reading_and_obstructed

fn flawed(flaw: Flaw) -> Job {
  var job = sampled_job()
  match flaw {
    :short_pass => job = short_sample_job()
    :watch_beside_unprobed => measure(edit job, [id(1, 1)], 20, 30)
    :old_reading => measure(edit job, [id(3, 2)], 25, none)
    :condemned => {
      measure(edit job, [id(1, 2)], 5, 6)
      measure(edit job, [id(1, 1)], 5, 80)
    }
    :pass_over | :bundle_over => {
      measure(edit job, [id(1, 2)], 5, 6)
      job.mark([id(1, 1)], :plug(:planned))
      if flaw == :pass_over { job.limits.per_pass = 11.1 } else { job.limits.bundle = 5.5 }
    }
    :too_fast => job.limits.velocity = 0.4
    :least_of_100 => job.limits.least_probed = 100
    :all_inspected => measure(edit job, job.layout.ids(), 5, 6)
    :short_and_obstructed => job = obstructed(flawed(:short_pass), job.layout.ids())
    :least_of_100_and_obstructed => job = obstructed(flawed(:least_of_100), job.layout.ids())
    :old_reading_and_obstructed => job = obstructed(flawed(:old_reading), [id(3, 2)])
  }

  job
}

test "a plan that doesn't qualify can't be accepted, even by a file with the right digest" {
  job = flawed(each(Flaw.all))
  expect accepted(job, job, "Ann") fails Problem { .. }
  expect accepted_by(Job { ..job, acceptance: Acceptance { name: "Ann", digest: digest_of(job) } })
    is none
}

test "an obstructed tube beside damage doesn't keep a sample from being accepted" {
  job = obstructed(flawed(:watch_beside_unprobed), [id(1, 2)])
  expect accepted_by(accepted(job, job, "Ann")) == "Ann"
}

test "a name is trimmed, and a blank one is refused" {
  expect accepted_by(accepted(sampled_job(), sampled_job(), " Ann Lee ")) == "Ann Lee"
  expect accepted(sampled_job(), sampled_job(), each("", "   ", "\t\u{a0}\u{3000}")) fails Problem {
    ..,
  }
}

test "a file opens unaccepted once it's edited, even if it would still qualify" {
  saved = json.encode(accepted_job())
  expect accepted_by(json.decode<Job>(saved)) == "Inspection office"
  (was, edited) = each(
    (`"latest":6`, `"latest":80`),
    (`"latest":6`, `"latest":7`),
    (`"least_probed":30`, `"least_probed":29`),
    ("since_earlier", "since_new"),
    ("E-9", "E-10"),
    ("2031-01-01", "2031-01-02"),
    ("Inspection office", " "),
    ("digest", "other"),
    (`"records":[`, `"records":[[{"row":1,"tube":2},{"readings":{"is_obstructed":true}}],`),
  )
  expect accepted_by(json.decode<Job>(saved.replace(was, edited))) is none
}

// A new field in the setup or a record would change this, and so withdraw every saved acceptance.
test "the digest stays as it was in files that are already saved" {
  expect digest_of(sampled_job())
    == "eaedfee015e2321a3d7f59910f55485bbbf3e3df4c3da4bb27d1eed9f18c3f29"
}

test "the order of a file's records doesn't matter" {
  job = accepted_job()
  records = Map.of(job.records.keys().reversed(), tube => (tube, job.record(tube)))
  expect accepted_by(Job { ..job, records }) == "Inspection office"
}

type Index = Int where 0 <= it < 3

type Edit =
  | read(Index, is_changed: Bool)
  | plug(Index, is_plugged: Bool)
  | revise(is_changed: Bool)
  | roll_over

test "an acceptance lasts until the first edit that changes anything, and never returns" (
  edits: List<Edit>,
) {
  var job = accepted_job()
  var is_untouched = true
  probed = [id(1, 1), id(2, 4), id(4, 3)]
  for change in edits {
    var edited = copy job
    match change {
      :read(index, is_changed) =>
        edited.mark([probed[index]], :reading(:latest, 6 + Int(is_changed)))
      :plug(index, is_plugged) =>
        edited.mark([probed[index]], :plug(if is_plugged { :planned } else { :open }))
      :revise(is_changed) =>
        edited = job.revised(Job { ..job.setup(), service: if is_changed { "Cooler" } else { "" } })
      :roll_over => edited = four_years_on(job)
    }

    job = after_edit(job, edited)
    if change is not :read(_, false) | :plug(_, false) | :revise(false) { is_untouched = false }
    expect (accepted_by(job) is not none) == is_untouched
  }
}
