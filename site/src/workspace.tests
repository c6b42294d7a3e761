import json
import test_tabs { BrowserTab, css, open_tab }
import ./driving {
  begin_import, begin_rollover, change_setup, classes, concerns, import_lines, open_job, pick,
  save_from_another_tab, saved_text,
}
import ./rules/fixtures { four_years_on, id, measure, sound_job }
import ./rules/job { Job }

with test_tabs

// Another tab has plugged 4-4 while this one was frozen, and this one has a step to undo.
fn open_stale_tab() -> BrowserTab {
  var shared_job = sound_job()
  tab = open_job(shared_job)
  tab.click("Show tube 1-1")
  tab.type("State", "Plug now")
  shared_job.mark([id(1, 1), id(4, 4)], :plug(:planned))
  save_from_another_tab(tab, shared_job, is_heard: false)
  tab
}

type Step = set_state | type_reading | import_reading | revise | undo

test "a tab that missed another's plug doesn't erase it" {
  set_time_limit(120s)
  step = each(Step.all)
  tab = open_stale_tab()
  match step {
    :set_state => tab.type("State", "Plugged before")
    :type_reading => {
      tab.type("Latest loss, %", "55")
      tab.press("enter")
    }
    :import_reading => import_lines(tab, "1,1,55")
    :revise => change_setup(tab, "Tag", "E-2")
    :undo => tab.click("Undo")
  }

  tab.reload()
  expect classes(tab, "4-4") == "tube planned plug"
}

test "a setup form that was left open doesn't put back the limit that another tab has lowered" {
  set_time_limit(120s)
  var worn_job = sound_job()
  measure(edit worn_job, [id(1, 1)], 10, 25)
  first = open_job(worn_job)
  first.click("Setup")
  first.type("Service", "Reboiler")

  second = open_tab("/")
  change_setup(second, "Wall loss, %", "35")
  first.click("Save")
  expect concerns(second) == ["1 open tube won’t last to the next shutdown."]
}

type Work = set_state | type_reading | plug_worn | import_reading | revise | roll_over | open_sample
type NewSetup = lower_limit | next_inspection | other_exchanger

// Does all but the last press.
fn begin(tab: BrowserTab, work: Work) {
  match work {
    :set_state => tab.click("Show tube 1-1")
    :type_reading => {
      tab.click("Show tube 1-1")
      tab.type("Latest loss, %", "55")
    }
    :plug_worn => {}
    :import_reading => begin_import(tab, "1,1,55")
    :revise => {
      tab.click("Setup")
      tab.type("Service", "Reboiler")
    }
    :roll_over => begin_rollover(tab, "2039-01-01")
    :open_sample => pick(tab, "Open the sample")
  }
}

fn finish(tab: BrowserTab, work: Work) {
  match work {
    :set_state => tab.type("State", "Plugged before")
    :type_reading => tab.press("enter")
    :plug_worn => tab.click("Plug it")
    :import_reading => tab.click("Import")
    :revise | :roll_over => tab.click("Save")
    :open_sample => tab.click("Replace")
  }
}

fn set_up_again(take job: Job, setup: NewSetup) -> Job {
  match setup {
    :lower_limit => job.limits.wall_loss = 35
    :other_exchanger => job.tag = "E-2"
    :next_inspection => job = four_years_on(job)
  }

  job
}

test "work that was begun on one setup is never saved to another, and the person is told" {
  set_time_limit(240s)
  var first_job = sound_job()
  measure(edit first_job, [id(1, 1)], 10, 30)
  tab = open_job(first_job)
  work = each(Work.all)
  begin(tab, work)

  // A dialog stays as it is when its tab hears of the change. The rest is stale only if it doesn't.
  theirs = set_up_again(first_job, each(NewSetup.all))
  save_from_another_tab(tab, theirs, is_heard: tab.count(css("dialog[open]")) > 0)
  finish(tab, work)
  expect saved_text(tab) == json.encode(theirs)
  expect tab.has_text(css("body"), "Another tab has changed this job’s setup")
}
