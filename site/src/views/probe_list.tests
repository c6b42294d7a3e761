import test_tabs { BrowserTab, css, open_tab }
import ../driving { change_setup, classes, concerns, face, open_job, to_probe, type_reading }
import ../rules/fixtures { sampled_job }

with test_tabs

fn marked(tab: BrowserTab) -> List<Text> {
  sampled_job().layout
    .ids()
    .map(id => id.label())
    .filter(number => tab.count(css("#map [data-tube='{number}'] .probe-mark")) == 1)
}

test "the tubes beside damage are listed, are a concern, and are marked on the latest map alone" {
  tab = open_job(sampled_job())
  expect tab.is_visible("Nothing’s left to probe.")
  type_reading(tab, "2-4", "Latest", "30")
  expect to_probe(tab)
    == ["1-4 | 1 | Beside damage", "2-3 | 1 | Beside damage", "3-4 | 2 | Beside damage"]
  expect concerns(tab).last() == "3 tubes are left to probe."
  for layer in ["Earlier inspection", "Wear forecast", "Plugging plan"] {
    tab.click(layer)
    expect tab.count(css(".probe-mark")) == 0
  }

  tab.click(each("Show on the map", "Find tube 2-3"))
  expect marked(tab) == ["1-4", "2-3", "3-4"] and tab.is_visible("To probe")
  expect face(tab, "2-3") == "?" and classes(tab, "2-3") == "tube open verdict-uninspected"

  type_reading(tab, "2-3", "Latest", "0")
  expect marked(tab) == ["1-4", "3-4"]
}

test "with a least of 100, tubes are listed to probe but add no concern" {
  tab = open_tab("/")
  expect to_probe(tab).size == 8 and concerns(tab).size == 2
  change_setup(tab, "Least to probe in a pass, %", "25")
  expect to_probe(tab) == ["6-10 | 1 | Beside damage", "7-10 | 1 | Beside damage"]
  expect concerns(tab)[2..] == ["2 tubes are left to probe."]
}
