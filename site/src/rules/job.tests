import ./fixtures {
  blank_job, fast_wear_job, four_years_on, id, measure, obstructed, short_sample_job,
  three_tube_job,
}

test "a saved job reads back, unless it has a plug on a tube that doesn't exist" {
  var job = blank_job()
  job.mark([id(4, 15)], :plug(:planned))
  saved = json.encode(job)
  expect json.try_decode<Job>(saved) == job
  expect json.try_decode<Job>(saved.replace(`"tube":15`, `"tube":16`)) is none
}

test "a job file is refused if its dates, numbers or layout make no sense" {
  var job = blank_job()
  measure(edit job, [id(1, 1)], 10, 30)
  (good, bad) = each(
    ("2031-01-01", "2027-01-01"),
    (`"latest":30`, `"latest":-30`),
    (`"per_pass":15.0`, `"per_pass":150.0`),
    (`"least_probed":100`, `"least_probed":0`),
    (`"partitions":[2]`, `"partitions":[4]`),
    (`"partitions":[2]`, `"partitions":[2,2]`),
  )
  expect json.try_decode<Job>(json.encode(job).replace(good, bad)) is none
}

test "a job file is refused if a kept rate makes no sense" {
  saved = json.encode(four_years_on(fast_wear_job()))
  (good, bad) = each(
    (`"days":1461`, `"days":0`),
    (`"days":1461`, `"days":9000000000000000000`),
    (`"gain":24`, `"gain":-24`),
    (`"earlier":24,`, ""),
  )
  expect json.try_decode<Job>(saved) is not none
  expect json.try_decode<Job>(saved.replace(good, bad)) is none
}

test "a job file is refused if a kept reading's date makes no sense" {
  saved = json.encode(four_years_on(three_tube_job()))
  (good, bad) =
    each(("2023-01-01", "2015-01-01"), ("2023-01-01", "2027-01-02"), (`"earlier":25,`, ""))
  expect json.try_decode<Job>(saved) is not none
  expect json.try_decode<Job>(saved.replace(good, bad)) is none
}

test "a job that was saved before readings had dates opens as it did" {
  saved = """
    \{"tag":"E-9","layout":\{"rows":[3]},"tube_side":\{"flow":5.00,"bore":19.86},"schedule":
    \{"installed":"2015-01-01","earlier":"2027-01-01","latest":"2031-01-01","shutdown":"2035-01-01"},
    "records":[[\{"row":1,"tube":3},\{"readings":\{"earlier":25,"latest":38},"plug":"open"}]]}
    """
  job = json.decode<Job>(saved)
  expect job.limits.least_probed == 100 and job.first_readings == :since_earlier
  trend = trend_of(job.record(id(1, 3)).readings, job.schedule, job.first_readings)
    else panic("it's measured")
  expect trend.loss_at(job.schedule.age_on(job.schedule.shutdown)) == 51
}

test "a tube with a latest reading can't be obstructed, even by a file" {
  expect obstructed(three_tube_job(), [id(1, 1)]) == three_tube_job()
  saved = json.encode(obstructed(three_tube_job(), [id(1, 3)]))
  expect json.decode<Job>(saved).record(id(1, 3)).readings.is_obstructed
  expect json.try_decode<Job>(saved.replace(`"earlier":25`, `"latest":0`)) is none
}

test "a job that was saved before obstructions opens with none, and is saved as it was" {
  saved = """
    \{"tag":"E-9","service":"",
    "layout":\{"rows":[5,4,5,4],"partitions":[2],"is_split":false,"first_pass":"top_left"},"schedule":
    \{"installed":"2015-01-01","earlier":"2023-01-01","latest":"2027-01-01","shutdown":"2031-01-01"},
    "limits":\{"wall_loss":50,"per_pass":15.0,"bundle":10.0,"velocity":2.40,"least_probed":30},
    "first_readings":"since_earlier","tube_side":\{"flow":5.00,"bore":19.86},"records":[
    [\{"row":1,"tube":1},\{"readings":\{"earlier":5,"latest":6},"plug":"open"}],
    [\{"row":1,"tube":3},\{"readings":\{"earlier":5,"latest":6},"plug":"open"}],
    [\{"row":1,"tube":5},\{"readings":\{"earlier":5,"latest":6},"plug":"open"}],
    [\{"row":2,"tube":1},\{"readings":\{"earlier":5,"latest":6},"plug":"open"}],
    [\{"row":2,"tube":4},\{"readings":\{"earlier":5,"latest":6},"plug":"open"}],
    [\{"row":4,"tube":1},\{"readings":\{"earlier":5,"latest":6},"plug":"open"}]]}
    """
  expect json.decode<Job>(saved) == short_sample_job()
  expect json.encode(short_sample_job()) == saved.replace("\n", "")
}
