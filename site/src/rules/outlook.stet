// What's reported about a tube's future. The inspector, the lists and the exports all use this.
import time { Date }
import ./job { Job }
import ./layout { TubeId }
import ./survey { Tube, tube_of }
import ./wear { FirstReadings, Loss, verdict_of }

// `due` is when the tube reaches its limit. For one that's there already, it's the day of its last
// reading.
pub data Outlook { at_shutdown: Loss, points_a_year: F64, due: Date? }

// An uninspected tube has no outlook, since any figure would be read as a pass. Nor has one that's
// already out of service.
pub fn outlook_of(tube: Tube, job: Job) -> Outlook? {
  claim if tube.verdict == :uninspected { result is none }

  if tube.verdict == :uninspected or tube.plug == :existing { return none }
  trend = try tube.trend
  due_age = trend.age_at_limit(job.limits.wall_loss)
  Outlook {
    at_shutdown: trend.loss_at(job.schedule.age_on(job.schedule.shutdown)),
    points_a_year: trend.points_a_year(),
    due: if due_age is some(age) { job.schedule.installed.plus_days(age) } else { none },
  }
}

// No list gives a tube that missed the latest inspection a figure that would pass.
pub proof fn no_figure_clears_an_uninspected_tube(job: Job, id: TubeId) {
  require job.layout.has(id) and job.record(id).readings.latest is none
  claim if outlook_of(tube_of(job, id), job) is some(outlook) {
    outlook.at_shutdown >= job.limits.wall_loss
  }
}

// The open tubes that are judged by the choice of Since new, and how many of those pass only by it.
pub data Reliance { tubes: Size, spared: Size }

pub fn reliance_of(job: Job, tubes: [Tube]) -> Reliance? {
  claim (result is none) == (job.first_readings == :since_earlier)
  claim if result is some(reliance) {
    reliance.tubes == tubes.count(
      tube => tube.plug == :open
        and tube.readings.earlier is none
        and tube.readings.latest is not none
    )
  }

  if job.first_readings != :since_new { return none }
  relying = tubes.filter(tube => tube.plug == :open and tube.readings.is_first())
  Reliance {
    tubes: relying.size,
    spared: relying.count(
      tube => tube.verdict.will_last
        and verdict_of(tube.readings, job.schedule, :since_earlier, job.limits.wall_loss).needs_plug
    ),
  }
}

// Explains any assumption that the tube's verdict rests on.
pub fn caveat_of(tube: Tube, first: FirstReadings) -> Str? {
  if tube.plug == :existing { return "This tube is already out of service." }
  match (tube.readings.earlier, tube.readings.latest) {
    (none, none) => "Never measured, so it can’t be counted as sound."
    (_, none) if tube.readings.kept_rate is not none => "Missed at the latest inspection, so it wears on as fast as it did. That can condemn a tube, but can’t clear it."
    (_, none) =>
      "Missed at the latest inspection. An old reading can condemn a tube, but can’t clear it."
    (none, _) if first == :since_new =>
      "Since new: with no earlier reading, its loss is spread over its whole life."
    (none, _) => "With no earlier reading, all of its loss is taken to be recent."
    (some(earlier), some(latest)) if latest < earlier =>
      "The readings disagree, so the higher one is used."
    else => none
  }
}
