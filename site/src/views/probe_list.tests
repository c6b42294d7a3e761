import test_tabs { BrowserTab, css, open_tab }
import ../driving {
  change_setup, classes, concerns, face, open_job, rows, to_probe, toggle_obstructed, type_reading,
}
import ../rules/fixtures { obstructed, sampled_job, short_sample_job }

with test_tabs

fn marked(tab: BrowserTab) -> List<Text> {
  sampled_job().layout
    .ids()
    .map(id => id.label())
    .filter(number => tab.count(css("#map [data-tube='{number}'] .probe-mark")) == 1)
}

test "the tubes beside damage are listed, are a concern, and are marked on the latest map alone" {
  tab = open_job(sampled_job())
  expect tab.is_visible("Nothing’s left to probe.")
  type_reading(tab, "2-4", "Latest", "30")
  expect to_probe(tab)
    == ["1-4 | 1 | Beside damage", "2-3 | 1 | Beside damage", "3-4 | 2 | Beside damage"]
  expect concerns(tab).last() == "3 tubes are left to probe."
  for layer in ["Earlier inspection", "Wear forecast", "Plugging plan"] {
    tab.click(layer)
    expect tab.count(css(".probe-mark")) == 0
  }

  tab.click(each("Show on the map", "Find tube 2-3"))
  expect marked(tab) == ["1-4", "2-3", "3-4"] and tab.is_visible("To probe")
  expect face(tab, "2-3") == "?" and classes(tab, "2-3") == "tube open verdict-uninspected"

  type_reading(tab, "2-3", "Latest", "0")
  expect marked(tab) == ["1-4", "3-4"]
}

test "with a least of 100, tubes are listed to probe but add no concern" {
  tab = open_tab("/")
  expect to_probe(tab).size == 8 and concerns(tab).size == 2
  change_setup(tab, "Least to probe in a pass, %", "25")
  expect to_probe(tab) == ["6-10 | 1 | Beside damage", "7-10 | 1 | Beside damage"]
  expect concerns(tab)[2..] == ["2 tubes are left to probe."]
}

test "a tube that's ticked as obstructed gives way on the list, the map, the sheet and its CSV" {
  tab = open_job(short_sample_job())
  tab.click("Latest inspection")
  toggle_obstructed(tab, "3-4")
  listed: List<Text> = ["3-1 | 2 | Coverage", "4-2 | 2 | Coverage"]
  expect to_probe(tab) == listed and marked(tab) == ["3-1", "4-2"]

  tab.click("Probe sheet")
  expect rows(tab, ".probe-table td:not(:has(.reading-box))", 3) == listed
  expect tab.count(css(".sheet .tubesheet .probe-mark")) == 2
  tab.click("Export as CSV")
  expect tab.downloads()[0].text().lines()[1..] == ["3,1,", "4,2,"]

  tab.click("Back to the map")
  toggle_obstructed(tab, "3-4")
  expect to_probe(tab) == ["3-1 | 2 | Coverage", "3-4 | 2 | Coverage"]
}

test "a pass that has only obstructed tubes left has nothing to probe, but is still short" {
  job = short_sample_job()
  tab = open_job(obstructed(job, job.layout.ids()))
  expect concerns(tab)[1..] == ["Pass 2 is 2 tubes short of the least to probe."]
  for (least, standing) in [("30", "2 short"), ("100", "8 short"), ("11", "Met")] {
    change_setup(tab, "Least to probe in a pass, %", least)
    expect tab.is_visible("Nothing’s left to probe.")
    expect rows(tab, ".workbench .coverage td", 4)[1] == "Pass 2 | 1 of 9 | 11% | {standing}"
    expect tab.is_visible("Accept the sample") == (standing == "Met")
  }
}
