import ./fixtures { new_year, round_schedule }

fn projected(earlier: Loss?, latest: Loss?, first: FirstReadings = :since_earlier) -> Loss? {
  trend = try trend_of(Readings { earlier, latest }, round_schedule, first)
  trend.loss_at(round_schedule.age_on(round_schedule.shutdown))
}

fn verdict(earlier: Loss?, latest: Loss?, limit: LossLimit = 50) -> Verdict {
  verdict_of(Readings { earlier, latest }, round_schedule, :since_earlier, limit)
}

test "wear goes on at the faster of its recent and lifetime rates" {
  expect projected(10, 30) == 50
  expect projected(28, 30) == 40
  expect projected(0, 0) == 0
  expect projected(10, 90) == 100
}

test "a wall doesn't grow back" {
  expect projected(30, 12) == 40
  expect verdict(55, 20) == :spent
}

test "a tube with only a latest reading may have lost it all in one run" {
  expect projected(none, 20) == 40
  expect verdict(none, 25) == :failing
}

test "Since new slows a first reading's wear, and no other tube's" {
  expect projected(none, 30, :since_new) == 40
  expect projected(0, 30, :since_new) == 60
  expect projected(25, none, :since_new) == 50
}

test "an old reading can condemn a tube but can't clear it" {
  expect projected(none, none) is none
  expect verdict(none, none) == :uninspected
  expect verdict(0, none) == :uninspected
  expect verdict(24, none) == :uninspected
  expect verdict(25, none) == :failing
  expect verdict(50, none) == :spent
}

test "verdicts change exactly at their limits" {
  expect verdict(19, 29) == :sound
  expect verdict(20, 30) == :watch
  expect verdict(11, 30) == :watch
  expect verdict(10, 30) == :failing
  expect verdict(49, 49) == :failing
  expect verdict(49, 50) == :spent
  expect verdict(0, 0, limit: 5) == :sound
}

test "the limit is reached on the day that the line crosses it" {
  trend = trend_of(Readings { earlier: 10, latest: 30 }, round_schedule, :since_earlier)
    else panic("it's measured")
  expect trend.age_at_limit(50) == round_schedule.age_on(new_year(2031))
  expect trend.points_a_year() == 5.0
  expect since_new(0, 100).age_at_limit(50) is none
}
