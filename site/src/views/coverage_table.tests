import test_tabs { BrowserTab, css, open_tab }
import ../driving { change_setup, concerns, open_job, rows }
import ../rules/fixtures { id, sampled_job, short_sample_job }

with test_tabs

// The screen and the printed list have to agree.
fn coverage(tab: BrowserTab) -> List<Text> {
  on_screen = rows(tab, ".workbench .coverage td", 4)
  tab.click("List and maps")
  expect rows(tab, ".sheet .coverage td", 4) == on_screen
  tab.click("Back to the map")
  on_screen
}

test "a pass can be short of the least while the bundle isn't" {
  tab = open_job(short_sample_job())
  expect coverage(tab) == [
    "Pass 1 | 5 of 9 | 55% | Met",
    "Pass 2 | 1 of 9 | 11% | 2 short",
    "Bundle | 6 of 18 | 33% | —",
  ]
  expect concerns(tab).filter(it => it.starts_with("Pass"))
    == ["Pass 2 is 2 tubes short of the least to probe."]
}

test "an old plug is left out of the coverage, and a new one counts only if it was probed" {
  var job = sampled_job()
  job.mark([id(4, 1)], :plug(:existing))
  job.mark([id(1, 1), id(1, 2)], :plug(:planned))
  expect coverage(open_job(job))[..2]
    == ["Pass 1 | 5 of 8 | 62% | Met", "Pass 2 | 2 of 8 | 25% | 1 short"]
}

test "a pass with nothing to probe isn't short" {
  var job = sampled_job()
  job.mark(job.layout.ids()[9..], :plug(:existing))
  expect coverage(open_job(job))[1] == "Pass 2 | 0 of 0 | — | Met"
}

test "the sample opens with a least of 100, which adds no concern" {
  tab = open_tab("/")
  expect tab.is_visible("Least of 100%")
  expect rows(tab, ".workbench .coverage td:nth-child(2)", 5)
    == ["112 of 114 | 116 of 117 | 126 of 127 | 125 of 129 | 479 of 487"]
  expect concerns(tab) == [
    "32 open tubes won’t last to the next shutdown.",
    "8 open tubes missed the latest inspection, and can’t be counted as sound.",
  ]
}

test "the least is a whole number from 1 to 100" {
  (typed, is_taken) =
    each(("1", true), ("100", true), ("0", false), ("101", false), ("30.5", false), ("", false))
  tab = open_job(sampled_job())
  change_setup(tab, "Least to probe in a pass, %", typed)
  expect (tab.count(css("dialog")) == 0) == is_taken
  expect tab.texts(css(".workbench .coverage th"))[3]
    == "Least of {if is_taken { typed } else { "30" }}%"
}
