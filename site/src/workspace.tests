import json
import test_tabs { BrowserTab, open_tab }
import ./driving { classes, concerns, open_job }
import ./rules/fixtures { id, measure, sound_job }

with test_tabs

// Another tab has plugged 4-4 while this one was frozen, and this one has a step to undo.
fn open_stale_tab() -> BrowserTab {
  var shared_job = sound_job()
  tab = open_job(shared_job)
  tab.click("Show tube 1-1")
  tab.type("State", "Plug now")
  shared_job.mark([id(1, 1), id(4, 4)], :plug(:planned))
  tab.store(:unsent, "job", json.encode(shared_job), is_heard: false)
  tab
}

type Step = set_state | type_reading | import_reading | revise | undo

test "a tab that missed another's plug doesn't erase it" {
  set_time_limit(120s)
  step = each(Step.all)
  tab = open_stale_tab()
  match step {
    :set_state => tab.type("State", "Plugged before")
    :type_reading => {
      tab.type("Latest loss, %", "55")
      tab.press("enter")
    }
    :import_reading => {
      tab.click("File")
      tab.click("Import readings…")
      tab.type("Readings", "1,1,55")
      tab.click("Import")
    }
    :revise => {
      tab.click("Setup")
      tab.type("Tag", "E-2")
      tab.click("Save")
    }
    :undo => tab.click("Undo")
  }

  tab.reload()
  expect classes(tab, "4-4") == "tube planned plug"
}

test "a setup form that was left open doesn't put back the limit that another tab has lowered" {
  set_time_limit(120s)
  var worn_job = sound_job()
  measure(edit worn_job, [id(1, 1)], 10, 25)
  first = open_job(worn_job)
  first.click("Setup")
  first.type("Service", "Reboiler")

  second = open_tab("/")
  second.click("Setup")
  second.type("Wall loss, %", "35")
  second.click("Save")
  first.click("Save")
  expect concerns(second) == ["1 open tube won’t last to the next shutdown."]
}
