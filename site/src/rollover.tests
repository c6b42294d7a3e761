// Starting the next inspection on the page, and the dates and the rates that it keeps.
import test_tabs { css }
import ./driving {
  begin_rollover, change_setup, classes, concerns, face, forecast, forecast_for, import_lines,
  is_obstructed, open_job, open_job_file, pick, reading_dates, reopen_from_file, roll_over,
  save_job_file, to_probe, type_reading,
}
import ./rules/fixtures {
  fast_wear_job, four_years_on, id, measure, measured, short_sample_job, sound_job, three_tube_job,
}

with test_tabs

test "the next inspection keeps the plugs and the deepest readings, and trusts no tube" {
  var job = sound_job()
  measure(edit job, [id(1, 1)], 30, 12)
  job.mark([id(2, 1)], :plug(:planned))
  tab = open_job(job)
  roll_over(tab, "2033-01-01")
  expect tab.is_visible("1 Jan 2031") and classes(tab, "2-1") == "tube existing plug"
  expect concerns(tab)
    == ["49 open tubes missed the latest inspection, and can’t be counted as sound."]

  tab.click("Earlier inspection")
  expect tab.is_visible("1 Jan 2027") and (face(tab, "1-1"), face(tab, "1-2")) == ("30", "6")
}

test "the next inspection warns of the plugs that a smaller layout would drop" {
  var job = sound_job()
  job.mark([id(4, 15)], :plug(:planned))
  tab = open_job(job)
  pick(tab, "Start the next inspection…")
  expect not tab.has_text(css("dialog"), "will be dropped")
  tab.type("Tubes in each row", "10 10 / 15 14")
  expect tab.has_text(css("dialog"), "Those of 1 tube will be dropped.")
  expect tab.has_text(css("dialog"), "planned plugs count as fitted.")
}

test "a tube that missed an inspection wears on from its reading's own date" {
  tab = open_job(three_tube_job())
  roll_over(tab, "2035-01-01")
  expect forecast_for(tab, "1-3") == "Won’t last | 3.1% a year | 62% | Jan 2031"

  tab.type("Latest loss, %", "38")
  tab.press("enter")
  expect forecast(tab) == "Watch | 2.4% a year | 47% | Jan 2036"
}

test "dates are refused just when they leave no room for a kept reading" {
  (field, typed, is_refused) = each(
    ("Tubes new on", "2024-01-01", true),
    ("Tubes new on", "2023-01-01", true),
    ("Tubes new on", "2022-12-31", false),
    ("Earlier inspection on", "2026-12-31", true),
    ("Earlier inspection on", "2027-01-01", false),
  )
  tab = open_job(four_years_on(four_years_on(three_tube_job())))
  change_setup(tab, field, typed)
  expect tab.has_text(css("body"), "has a reading from") == is_refused
  expect tab.is_disabled("Undo") == is_refused
}

test "the next inspection's dates have to leave room for the readings that it keeps" {
  tab = open_job(three_tube_job())
  begin_rollover(tab, "2035-01-01")
  tab.type("Tubes new on", "2024-01-01")
  tab.click("Save")
  expect tab.texts(css("dialog [role=alert]")) == [
    "Tube 1-3 has a reading from 1 Jan 2023. That has to be after the tubes were new, and no later than the earlier inspection.",
  ]

  // A reading that the new layout drops is no obstacle.
  tab.type("Tubes in each row", "2")
  tab.click("Save")
  expect tab.count(css("dialog")) == 0
}

test "a reading keeps its date through two missed inspections, until it's typed afresh" {
  tab = open_job(three_tube_job())
  for shutdown in ["2035-01-01", "2039-01-01"] { roll_over(tab, shutdown) }
  tab.click("Show tube 1-2")
  expect reading_dates(tab) == ["1 Jan 2027"] and forecast(tab) == "Not inspected"
  tab.click("Show tube 1-3")
  expect reading_dates(tab) == ["1 Jan 2023"]
    and forecast(tab) == "Won’t last | 3.1% a year | 75% | Jan 2031"

  // 2023 is a third of the way from 2015 to 2039.
  expect tab.attribute(css("[data-inspection=earlier]"), "cx") == "122"
  expect tab.attribute(css(".history"), "points") == "8,108 122,83"
  expect tab.attribute(css(".projection"), "x1") == "122"

  tab.type("Earlier loss, %", "26")
  tab.press("enter")
  expect reading_dates(tab) == ["1 Jan 2031"] and forecast(tab) == "Not inspected"
}

test "the earlier map marks a kept reading, until it's painted or imported afresh" {
  tab = open_job(four_years_on(three_tube_job()))
  expect tab.count(css(".kept-mark")) == 0
  tab.click("Earlier inspection")
  tab.click("Show tube 1-3")
  expect tab.count(css("#map .kept-mark")) == 1 and tab.is_visible("Older reading")
  expect tab.count(css("#map [data-tube='1-3'] .kept-mark")) == 1 and face(tab, "1-3") == "25"

  if each(true, false) {
    tab.click("Paint loss")
    tab.press_in(css("#map"), "space")
  } else {
    import_lines(tab, "1,3,25")
    tab.click("Replace them")
  }

  expect reading_dates(tab) == ["1 Jan 2027"] and tab.count(css(".kept-mark")) == 0
}

test "a kept reading's date is in the saved file" {
  tab = open_job(three_tube_job())
  roll_over(tab, "2035-01-01")
  reopen_from_file(tab)

  tab.click("Show tube 1-2")
  expect reading_dates(tab) == ["1 Jan 2027"]
  tab.click("Show tube 1-3")
  expect reading_dates(tab) == ["1 Jan 2023"]
  expect forecast(tab) == "Won’t last | 3.1% a year | 62% | Jan 2031"
}

const worn_fast = "Won’t last | 6.0% a year | 72% | May 2031"

test "a tube that was wearing fast holds up the next sample, until it's read again" {
  tab = open_job(fast_wear_job())
  expect forecast_for(tab, "4-4") == "Watch | 6.0% a year | 48% | May 2031"
  roll_over(tab, "2035-01-01")
  expect forecast_for(tab, "4-4") == worn_fast and tab.has_text(css(".caveat"), "as fast as it did")

  others = to_probe(tab).filter(row => row != "4-4 | 2 | Old reading")
  expect to_probe(tab).size == 6 and others.map(row => row.ends_with("Coverage")) == [true; 5]
  import_lines(tab, others.map(row => "{row.cut(' ').0.replace("-", ",")},7").join("\n"))
  expect not tab.is_visible("Accept the sample")

  import_lines(tab, "4,4,26")
  expect forecast(tab) == "Will last | 1.6% a year | 32% | Oct 2045"
    and tab.is_visible("Accept the sample")
  type_reading(tab, "4-4", "Latest", "")
  expect forecast_for(tab, "4-4") == worn_fast
}

test "a kept rate survives a reload and a file" {
  tab = open_job(fast_wear_job())
  roll_over(tab, "2035-01-01")
  listed = to_probe(tab)
  tab.reload()
  expect forecast_for(tab, "4-4") == worn_fast and to_probe(tab) == listed

  saved = save_job_file(tab)
  type_reading(tab, "4-4", "Earlier", "")
  open_job_file(tab, saved.body)
  tab.click("Replace")
  expect forecast_for(tab, "4-4") == worn_fast and to_probe(tab) == listed
}

test "a kept rate lasts through a missed inspection" {
  tab = open_job(fast_wear_job())
  for shutdown in ["2035-01-01", "2039-01-01"] { roll_over(tab, shutdown) }
  expect forecast_for(tab, "4-4") == "Won’t last | 6.0% a year | 96% | May 2031"
  expect reading_dates(tab) == ["1 Jan 2027"]
  expect forecast_for(tab, "1-1") == "Not inspected"
}

test "a kept rate goes when its reading's loss or date changes, and not when that's repeated" {
  tab = open_job(four_years_on(fast_wear_job()))
  tab.click("Earlier inspection")
  import_lines(tab, "4,4,24")
  expect tab.count(css("dialog")) == 0 and forecast_for(tab, "4-4") == worn_fast

  if each(true, false) {
    type_reading(tab, "4-4", "Earlier", "23")
  } else {
    tab.click("Setup")
    expect not tab.has_text(css("dialog"), "kept rate")
    tab.type("Earlier inspection on", "2027-01-02")
    expect tab.has_text(css("dialog"), "drops the kept rate of wear of 7 tubes.")
    tab.click("Save")
  }

  expect forecast_for(tab, "4-4") == "Not inspected"
}

test "a first reading keeps the rate that it had at the rollover, whatever is chosen later" {
  (before, after, expected) = each(
    ("Since the earlier inspection", "Since new", worn_fast),
    ("Since new", "Since the earlier inspection", "Not inspected"),
  )
  tab = open_job(measured(short_sample_job(), [id(4, 4)], none, 24))
  change_setup(tab, "First readings", before)
  roll_over(tab, "2035-01-01")
  expect forecast_for(tab, "4-4") == expected
  change_setup(tab, "First readings", after)
  expect forecast_for(tab, "4-4") == expected
}

test "a later date in the rollover's form keeps the rate, and starts the wear from then" {
  tab = open_job(fast_wear_job())
  begin_rollover(tab, "2035-01-01")
  tab.type("Earlier inspection on", "2028-01-01")
  tab.click("Save")
  expect forecast_for(tab, "4-4") == "Won’t last | 6.0% a year | 66% | May 2032"
  expect reading_dates(tab) == ["1 Jan 2028"]
}

test "correcting the day that the tubes were new never takes the wear below the kept rate" {
  tab = open_job(fast_wear_job())
  roll_over(tab, "2035-01-01")
  tab.click("Setup")
  tab.type("Tubes new on", "2024-01-01")
  expect tab.texts(css("dialog [role=status]")).join("") == ""
  tab.click("Save")
  expect forecast_for(tab, "4-4") == "Won’t last | 8.0% a year | 87% | Apr 2030"

  change_setup(tab, "Tubes new on", "2005-01-01")
  expect forecast_for(tab, "4-4") == worn_fast
}

test "an obstructed tube keeps its rate, until an import erases its earlier reading" {
  tab = open_job(fast_wear_job())
  roll_over(tab, "2035-01-01")
  import_lines(tab, "4,4,OBS")
  expect forecast_for(tab, "4-4") == worn_fast
  expect to_probe(tab) == [
    "1-3 | 1 | Coverage", "2-1 | 1 | Coverage", "2-4 | 1 | Coverage",
    "3-1 | 2 | Coverage", "3-4 | 2 | Coverage", "4-2 | 2 | Coverage",
  ]

  tab.click("Earlier inspection")
  import_lines(tab, "4,4,OBS")
  expect tab.texts(css("dialog td")) == ["4-4", "24%", "None"]
  tab.click("Replace them")
  expect forecast_for(tab, "4-4") == "Not inspected" and is_obstructed(tab, "4-4")
}

test "the higher of two readings that disagree is the one that wears on" {
  tab = open_job(measured(short_sample_job(), [id(4, 4)], 33, 12))
  expect forecast_for(tab, "4-4") == "Watch | 2.8% a year | 44% | Mar 2033"
  expect tab.texts(css(".caveat")) == ["The readings disagree, so the higher one is used."]
  roll_over(tab, "2035-01-01")
  expect forecast_for(tab, "4-4") == "Won’t last | 2.8% a year | 55% | Mar 2033"
}
