import json
import test_tabs { BrowserTab, css, open_tab }
import ../driving {
  change_setup, concerns, forecast, forecast_for, import_lines, open_job, open_job_file, pick,
  reopen_from_file, roll_over, rows, save_from_another_tab, save_job_file, saved_job, saved_text,
  to_probe, toggle_obstructed, type_reading,
}
import ../rules/fixtures { accepted_job, fast_wear_job, id, sampled_job, short_sample_job }

with test_tabs

const accepted_title = "Accepted on a sample by Inspection office"
const not_ready = "This plan isn’t ready"

fn standing(tab: BrowserTab) -> Text { tab.texts(css(".sidebar .findings h2")).join("") }

fn accept(tab: BrowserTab, name: Str) {
  tab.click("Accept the sample")
  tab.type("Accepted by", name)
  tab.click("Accept")
}

test "acceptance isn't offered until each pass has its coverage" {
  tab = open_job(short_sample_job())
  expect not tab.is_visible("Accept the sample")
  import_lines(tab, "3,1,NDD\n3,4,NDD")
  expect tab.is_visible("Accept the sample") and standing(tab) == not_ready
}

test "an accepted plan says so everywhere, and its uninspected tubes stay uninspected" {
  tab = open_job(sampled_job())
  accept(tab, "   ")
  expect tab.texts(css("dialog [role=alert]")) == ["Enter the name of whoever accepts the sample."]
  expect standing(tab) == not_ready
  tab.click("Cancel")

  accept(tab, "Inspection office")
  expect standing(tab) == accepted_title and not tab.is_visible("Accept the sample")
  expect tab.texts(css(".sidebar .findings p")) == ["10 open tubes aren’t known to be sound."]
  expect forecast_for(tab, "1-2") == "Not inspected"
  pick(tab, "Export plugging list as CSV")
  expect tab.downloads()[0].name == "E-9 plugging list (sampled).csv"

  tab.click("List and maps")
  sheets = tab.texts(css(".sheet"))
  expect sheets.size == 3 and tab.count(css(".ready")) == 0
  for sheet in sheets {
    expect sheet.contains(accepted_title)
      and sheet.contains("10 open tubes aren’t known to be sound.")
    expect not sheet.contains("isn’t ready") and not sheet.contains("passes every check")
  }

  expect tab.texts(css(".sheet [data-tube='1-2'] text")) == ["?", "?"]
  expect sheets[0].contains("Left open, but not inspected (10)")
}

test "an acceptance survives a reload and a file, unless the file is edited" {
  set_time_limit(120s)
  tab = open_job(sampled_job())
  accept(tab, "Inspection office")
  tab.reload()
  expect standing(tab) == accepted_title
  saved = save_job_file(tab).text()

  other = open_tab("/", browser: "other")
  latest = each("6", "7", "80")
  first_tube = `{"row":1,"tube":1},{"readings":{"earlier":5,"latest":`
  open_job_file(other, saved.replace("{first_tube}6", "{first_tube}{latest}"))
  expect other.texts(css("h1")) == ["E-9"]
  expect standing(other) == if latest == "6" { accepted_title } else { not_ready }

  // Mending the reading on the page doesn't revive it.
  type_reading(other, "1-1", "Latest", "6")
  expect standing(other) == if latest == "6" { accepted_title } else { not_ready }
}

test "Undo brings an acceptance back, but typing the old reading doesn't" {
  tab = open_job(sampled_job())
  accept(tab, "Inspection office")
  type_reading(tab, "1-1", "Latest", "7")
  expect standing(tab) == not_ready
  tab.click("Undo")
  expect standing(tab) == accepted_title
  tab.click("Redo")
  type_reading(tab, "1-1", "Latest", "6")
  expect standing(tab) == not_ready and tab.is_visible("Accept the sample")
}

test "looking, printing, or saving what's already there leaves a plan accepted" {
  tab = open_job(accepted_job())
  tab.click("Rear end")
  tab.type("Forecast date", "-24")
  for preview in ["List and maps", "Probe sheet"] {
    tab.click(preview)
    tab.click("Print")
    tab.click("Back to the map")
  }

  change_setup(tab, "Least to probe in a pass, %", "30")
  import_lines(tab, "1,1,6\n1,2,")
  expect standing(tab) == accepted_title and tab.is_disabled("Undo")
}

type Change =
  | reading
  | earlier_reading
  | obstruction
  | plug
  | imported
  | service
  | first_readings
  | least
  | roll_over

test "any change withdraws an acceptance, from any tab" {
  set_time_limit(120s)
  watching = open_job(accepted_job())
  tab = open_tab("/")
  match each(Change.all) {
    :reading => type_reading(tab, "1-2", "Latest", "0")
    :earlier_reading => type_reading(tab, "1-1", "Earlier", "4")
    :obstruction => toggle_obstructed(tab, "1-2")
    :plug => {
      tab.click("Show tube 1-1")
      tab.type("State", "Plug now")
    }
    :imported => import_lines(tab, "1,1,7")
    :service => change_setup(tab, "Service", "Cooler")
    :first_readings => change_setup(tab, "First readings", "Since new")
    :least => {
      change_setup(tab, "Least to probe in a pass, %", "34")
      expect tab.texts(css(".probe-list td:not(:first-child)")) == ["2", "Coverage"]
    }
    :roll_over => {
      roll_over(tab, "2035-01-01")
      expect tab.is_visible("Least of 30%")
    }
  }

  expect standing(tab) == not_ready and standing(watching) == not_ready
  tab.click("Undo")
  expect standing(tab) == accepted_title and standing(watching) == accepted_title
}

test "a tab that missed the acceptance can still make a change, which withdraws it" {
  tab = open_job(sampled_job())
  save_from_another_tab(tab, accepted_job(), is_heard: false)
  type_reading(tab, "1-1", "Latest", "7")
  tab.reload()
  tab.click("Show tube 1-1")
  expect standing(tab) == not_ready and tab.value("Latest loss, %") == "7"
}

test "a plan that another tab changes during the question isn't accepted unseen" {
  tab = open_job(sampled_job())
  tab.click("Accept the sample")
  tab.type("Accepted by", "Inspection office")
  var theirs = sampled_job()
  theirs.mark([id(1, 1)], :reading(:latest, each(7, 80)))
  save_from_another_tab(tab, theirs, is_heard: each(true, false))
  tab.click("Accept")
  expect saved_text(tab) == json.encode(theirs)
  expect tab.has_text(css("dialog"), "This job has changed")
}

test "damage has to be followed and plugged, within the limits, before a sample is accepted" {
  tab = open_job(sampled_job())
  type_reading(tab, "2-4", "Latest", "30")
  expect forecast(tab) == "Won’t last | 6.3% a year | 55% | Mar 2030"
  before = (to_probe(tab), rows(tab, ".workbench .coverage td", 4))
  tab.click("Plug it")
  expect (to_probe(tab), rows(tab, ".workbench .coverage td", 4)) == before
  expect not tab.is_visible("Accept the sample")

  for number in ["1-4", "2-3", "3-4"] { type_reading(tab, number, "Latest", "0") }
  expect tab.texts(css(".workbench .coverage td:nth-child(2)")) == ["7 of 9", "4 of 9", "11 of 18"]
  accept(tab, "Inspection office")
  expect tab.texts(css(".sidebar .findings p")) == ["7 open tubes aren’t known to be sound."]

  tab.click("Show tube 1-5")
  tab.type("State", "Plug now")
  expect tab.is_visible("Nothing’s left to probe.") and not tab.is_visible("Accept the sample")
  expect concerns(tab)[..2]
    == ["Pass 1 is 1 plug over its limit.", "The bundle is 1 plug over its limit."]
}

// Another digest would withdraw the acceptance of each saved job that has kept rates.
test "a sample that's accepted after a rollover keeps its digest, and opens as accepted" {
  tab = open_job(fast_wear_job())
  roll_over(tab, "2035-01-01")
  import_lines(tab, "1,3,7\n2,1,7\n2,4,7\n3,1,7\n3,4,7\n4,4,26")
  accept(tab, "Inspection office")
  expect tab.texts(css(".sidebar .findings p")) == ["12 open tubes aren’t known to be sound."]
  expect saved_job(tab).acceptance?.digest
    == "61cca98cbaa5d0b00ea25f83ade1ac0f1e04274e56b2d980206743304b3e67f3"

  reopen_from_file(tab)
  expect standing(tab) == accepted_title
}
