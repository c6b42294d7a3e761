// Projects a tube's wall loss from its readings, and judges whether it will last.
import fields
import json { Json }
import time { Date }

// A tube that lasts is still worth watching if it ends the run this near its limit, in points.
pub const watch_margin = 10

// Losses are percentages of the nominal wall.
pub type Loss = Int where 0 <= it <= 100, "Enter a whole percentage from 0 to 100."
pub type LossLimit = Int where 1 <= it <= 100, "Enter a whole percentage from 1 to 100."

// A missing reading is shallower than any other, even one of zero.
pub fn deeper_of(first: Loss?, second: Loss?) -> Loss? {
  claim result == first or result == second
  claim is_at_least(result, first) and is_at_least(result, second)

  max(first else return second, second else return first)
}

pub spec fn is_at_least(kept: Loss?, reading: Loss?) -> Bool {
  loss = reading else return true
  kept is some(depth) and depth >= loss
}

pub table Inspection | label: Str {
  earlier            | "Earlier"
  latest             | "Latest"
}

// When the loss is taken to have happened, in a tube that has a latest reading and no earlier one.
pub table FirstReadings | label: Str {
  since_earlier         | "Since the earlier inspection"
  since_new             | "Since new"
}

FirstReadings is Json

pub data Schedule { installed: Date, earlier: Date, latest: Date, shutdown: Date }
  where are_in_order(installed, earlier, latest, shutdown)

Schedule is Json

pub fn are_in_order(installed: Date, earlier: Date, latest: Date, shutdown: Date) -> Bool {
  installed.day_number() < earlier.day_number() < latest.day_number() < shutdown.day_number()
}

pub fn Schedule.date_of(self, inspection: Inspection) -> Date {
  if inspection == :earlier { @earlier } else { @latest }
}

// How many days the bundle has been in service on a date.
pub fn Schedule.age_on(self, date: Date) -> Int { date.day_number() - @installed.day_number() }

// No two dates are further apart than this.
type Days = Int where 1 <= it <= 3_652_424

// A loss of `gain` points every `days`.
pub data Rate { gain: Loss, days: Days }
Rate is Json

// A missing reading is none, and never zero. If the tube missed the earlier inspection, its earlier
// reading is one that was kept from before, and `kept_from` is the day that it was taken.
pub data Readings {
  earlier: Loss? = none,
  latest: Loss? = none,
  kept_from: Date? = none,
  // How fast the tube was wearing when this inspection was started. It goes with the earlier
  // reading, and counts only while there's no latest one.
  kept_rate: Rate? = none,
  // The probe couldn't get into the tube at the latest inspection, so that has no reading of it.
  is_obstructed: Bool = false,
}

// Writing a default for every tube would change the digests of the plans already accepted.
Readings is Json { omits_defaults = true }

pub fn Readings.at(self, inspection: Inspection) -> Loss? {
  if inspection == :earlier { @earlier } else { @latest }
}

pub fn Readings.date_of(self, inspection: Inspection, schedule: Schedule) -> Date {
  if inspection == :earlier { @kept_from else schedule.earlier } else { schedule.latest }
}

// An earlier reading is still the same one while it has the same loss and the same date. A mark, a
// revised setup and an import all go by this.
pub fn Readings.has_earlier(self, loss: Loss?, taken: Date, schedule: Schedule) -> Bool {
  @earlier == loss and @date_of(:earlier, schedule) == taken
}

pub fn Readings.is_first(self) -> Bool { @earlier is none and @latest is not none }

// An obstructed tube has no latest reading. A kept rate or date needs an earlier one, and the date
// has to be after the tubes were new and by the earlier inspection's day.
pub fn Readings.fit(self, schedule: Schedule) -> Bool {
  if @is_obstructed and @latest is not none { return false }
  if @kept_rate is not none and @earlier is none { return false }
  taken = @kept_from else return true
  @earlier is not none
    and schedule.installed.day_number() < taken.day_number() <= schedule.earlier.day_number()
}

// A straight line that starts from `loss` at `age`, and rises by `gain` points every `days`.
pub data Trend { age: Int, loss: Loss, gain: Loss, days: Int } where days >= 1

// Returns none for a tube that was never measured, since nothing is known about it.
pub fn trend_of(readings: Readings, schedule: Schedule, first: FirstReadings) -> Trend? {
  require readings.fit(schedule)
  claim (result is none) == (readings.earlier is none and readings.latest is none)

  earlier_age = schedule.age_on(readings.date_of(:earlier, schedule))
  latest = readings.latest else {
    loss = try readings.earlier
    rate = readings.kept_rate else return since_new(loss, earlier_age)
    return at_faster_rate(loss, earlier_age, rate)
  }

  age = schedule.age_on(schedule.latest)
  if readings.earlier is none and first == :since_new { return since_new(latest, age) }

  // Otherwise all of a first reading's loss is taken to be recent, which gives the fastest rate.
  earlier = readings.earlier else 0

  // A wall doesn't grow back, so a lower second reading doesn't cancel the first.
  if latest <= earlier { return since_new(earlier, age) }

  at_faster_rate(latest, age, Rate { gain: latest - earlier, days: age - earlier_age })
}

pub fn rate_of(readings: Readings, schedule: Schedule, first: FirstReadings) -> Rate? {
  trend = try trend_of(readings, schedule, first)
  Rate { gain: trend.gain, days: trend.days }
}

// Goes on at this rate, or at the rate since new if that's faster.
fn at_faster_rate(loss: Loss, age: Int, rate: Rate) -> Trend {
  if rate.gain * age <= loss * rate.days { return since_new(loss, age) }
  Trend { age, loss, gain: rate.gain, days: rate.days }
}

fn since_new(loss: Loss, age: Int) -> Trend { Trend { age, loss, gain: loss, days: age } }

// The fraction is dropped, so this reaches a limit on the very day that the exact line does.
pub fn Trend.loss_at(self, age: Int) -> Loss {
  claim result >= @loss

  min(100, @loss + @gain * max(0, age - @age) / @days)
}

// The bundle's age when the loss first reaches the limit, or none if it never does.
pub fn Trend.age_at_limit(self, limit: LossLimit) -> Int? {
  if @loss >= limit { return @age }
  if @gain == 0 { return none }
  @age + ((limit - @loss) * @days).ceil_div(@gain)
}

pub proof fn limit_date_agrees_with_projection(trend: Trend, limit: LossLimit, age: Int) {
  require age >= trend.age
  claim (trend.loss_at(age) >= limit) == (trend.age_at_limit(limit) is some(due) and due <= age)
}

pub fn Trend.points_a_year(self) -> F64 { F64(@gain) * 365.25 / F64(@days) }

// The symbols let a map be read without its colors.
pub table Verdict | label: Str      | symbol: Str | needs_plug: Bool | will_last: Bool {
  spent           | "At limit"      | "×"         | true             | false
  failing         | "Won’t last"    | "!"         | true             | false
  uninspected     | "Not inspected" | "?"         | false            | false
  watch           | "Watch"         | "•"         | false            | true
  sound           | "Will last"     | ""          | false            | true
}

pub Verdict is fields.Fields

claim every a: Verdict {
  every b: Verdict { a == b or (a.symbol != b.symbol and a.label != b.label) }
}

pub fn verdict_of(
  readings: Readings,
  schedule: Schedule,
  first: FirstReadings,
  limit: LossLimit,
) -> Verdict {
  // An uninspected tube is never assumed sound, however good it was the time before.
  claim if readings.latest is none { not result.will_last }
  claim if readings.latest is not none { result != :uninspected }

  // Nor can any later reading clear a tube that was once measured at the limit.
  claim (result == :spent)
    == ((readings.earlier else 0) >= limit or (readings.latest else 0) >= limit)

  trend = trend_of(readings, schedule, first) else return :uninspected
  projected = trend.loss_at(schedule.age_on(schedule.shutdown))
  if trend.loss >= limit { return :spent }
  if projected >= limit { return :failing }
  if readings.latest is none { return :uninspected }
  if projected > 0 and projected >= limit - watch_margin { :watch } else { :sound }
}

// Whether `gain` points every `days` stays within `room` points for `run` days. It has no division,
// so no rounding can favor a tube.
spec fn stays_within(gain: Int, days: Int, run: Int, room: Int) -> Bool { gain * run < room * days }

// A tube is passed just when it stays under the limit at both its recent and its lifetime rate.
pub proof fn lasts_at_both_rates(
  earlier: Loss,
  latest: Loss,
  kept_from: Date?,
  schedule: Schedule,
  first: FirstReadings,
  limit: LossLimit,
) {
  require Readings { earlier, latest, kept_from }.fit(schedule)

  spec life = schedule.latest.day_number() - schedule.installed.day_number()
  spec gap = schedule.latest.day_number() - (kept_from else schedule.earlier).day_number()
  spec run = schedule.shutdown.day_number() - schedule.latest.day_number()
  spec worst = max(earlier, latest)
  spec room = limit - worst
  claim verdict_of(Readings { earlier, latest, kept_from }, schedule, first, limit).will_last
    == (stays_within(latest - earlier, gap, run, room) and stays_within(worst, life, run, room))

  trend = trend_of(Readings { earlier, latest, kept_from }, schedule, first) else return
  projection_is_exact(trend, limit, schedule.age_on(schedule.shutdown))
  if latest > earlier and (latest - earlier) * life > latest * gap {
    prove trend.gain == latest - earlier and trend.days == gap
    slower_wear_lasts(worst, life, latest - earlier, gap, run, room)
  } else {
    prove trend.gain == worst and trend.days == life
    slower_wear_lasts(latest - earlier, gap, worst, life, run, room)
  }
}

// A first reading is judged by just the rate that was chosen for it.
pub proof fn a_first_reading_lasts_at_the_chosen_rate(
  latest: Loss,
  schedule: Schedule,
  first: FirstReadings,
  limit: LossLimit,
) {
  spec start = if first == :since_new { schedule.installed } else { schedule.earlier }
  spec days = schedule.latest.day_number() - start.day_number()
  spec run = schedule.shutdown.day_number() - schedule.latest.day_number()
  claim verdict_of(Readings { latest }, schedule, first, limit).will_last
    == stays_within(latest, days, run, limit - latest)

  trend = trend_of(Readings { latest }, schedule, first) else return
  prove trend.loss == latest and trend.gain == latest and (latest == 0 or trend.days == days)
  projection_is_exact(trend, limit, schedule.age_on(schedule.shutdown))
}

// A tube that has been read again is judged by its two readings, whatever rate it had.
pub proof fn a_kept_rate_is_for_unread_tubes_alone(
  readings: Readings,
  schedule: Schedule,
  first: FirstReadings,
) {
  require readings.fit(schedule) and readings.latest is not none
  claim trend_of(readings, schedule, first)
    == trend_of(Readings { ..readings, kept_rate: none }, schedule, first)
}

// Until then, it's condemned just when its kept rate or its lifetime rate takes it to the limit.
pub proof fn an_old_reading_condemns_at_either_rate(
  readings: Readings,
  earlier: Loss,
  schedule: Schedule,
  first: FirstReadings,
  limit: LossLimit,
) {
  require readings.fit(schedule) and readings.earlier == earlier and readings.latest is none

  spec taken = (readings.kept_from else schedule.earlier).day_number()
  spec life = taken - schedule.installed.day_number()
  spec run = schedule.shutdown.day_number() - taken
  spec room = limit - earlier
  claim verdict_of(readings, schedule, first, limit).needs_plug
    == (not stays_within(earlier, life, run, room)
      or (readings.kept_rate is some(rate) and not stays_within(rate.gain, rate.days, run, room)))

  trend = trend_of(readings, schedule, first) else return
  projection_is_exact(trend, limit, schedule.age_on(schedule.shutdown))
  kept = readings.kept_rate else return
  if kept.gain * life > earlier * kept.days {
    slower_wear_lasts(earlier, life, kept.gain, kept.days, run, room)
  } else {
    slower_wear_lasts(kept.gain, kept.days, earlier, life, run, room)
  }
}

// The choice can't clear a tube that has an earlier reading, or one that has no latest.
pub proof fn the_choice_is_for_first_readings_alone(readings: Readings, schedule: Schedule) {
  require readings.fit(schedule) and (readings.earlier is not none or readings.latest is none)
  claim trend_of(readings, schedule, :since_new) == trend_of(readings, schedule, :since_earlier)
}

// By default, a tube that passes on its latest reading alone would pass whenever that loss had
// happened.
pub proof fn a_missing_reading_never_helps(
  earlier: Loss,
  latest: Loss,
  kept_from: Date?,
  schedule: Schedule,
  first: FirstReadings,
  limit: LossLimit,
) {
  require earlier <= latest and Readings { earlier, latest, kept_from }.fit(schedule)
  require verdict_of(Readings { latest }, schedule, :since_earlier, limit).will_last
  claim verdict_of(Readings { earlier, latest, kept_from }, schedule, first, limit).will_last

  lasts_at_both_rates(0, latest, none, schedule, first, limit)
  lasts_at_both_rates(earlier, latest, kept_from, schedule, first, limit)
}

proof fn projection_is_exact(trend: Trend, limit: LossLimit, age: Int) {
  require age >= trend.age
  claim (trend.loss_at(age) < limit)
    == stays_within(trend.gain, trend.days, age - trend.age, limit - trend.loss)
}

proof fn slower_wear_lasts(
  gain: Int,
  days: Int,
  fast_gain: Int,
  fast_days: Int,
  run: Int,
  room: Int,
) {
  require days >= 1 and fast_days >= 1 and run >= 0
  require gain * fast_days <= fast_gain * days
  claim if stays_within(fast_gain, fast_days, run, room) { stays_within(gain, days, run, room) }
}
