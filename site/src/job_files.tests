import test_tabs { BrowserTab, css }
import ./driving {
  face, is_obstructed, load_csv, open_import, open_job, open_job_file, pick, reopen_from_file,
  replace_with_sample, roll_over, save_job_file, to_probe, toggle_obstructed, type_reading,
}
import ./rules/fixtures { id, measure, sampled_job, short_sample_job, sound_job, three_tube_job }

with test_tabs

fn open_planned_job() -> BrowserTab {
  var job = sound_job()
  measure(edit job, [id(3, 14)], 20, 40)
  measure(edit job, [id(1, 2)], 3, none)
  job.mark([id(3, 14), id(1, 2)], :plug(:planned))
  job.mark([id(2, 2)], :plug(:existing))
  open_job(job)
}

test "a job that's saved to a file can be opened again" {
  tab = open_planned_job()
  saved = save_job_file(tab)
  expect saved.name == "E-1 job.json"

  replace_with_sample(tab)
  expect tab.texts(css("h1")) == ["E-2104 (sample)"]
  open_job_file(tab, saved.body)
  expect tab.texts(css("h1")) == ["E-1"] and face(tab, "3-14") == "3-14"
}

test "work isn't replaced without consent, or by a file that isn't a job" {
  tab = open_planned_job()
  pick(tab, "Open the sample")
  tab.click("Cancel")
  open_job_file(tab, "[]", name: "notes.json")
  expect tab.is_visible("notes.json isn’t a job that this page can read.")
  expect tab.texts(css("h1")) == ["E-1"]
}

test "the plugging list is exported for a spreadsheet" {
  tab = open_planned_job()
  pick(tab, "Export plugging list as CSV")
  expect tab.downloads()[0].text().lines()[1..] == ["1,2,1,3,,", "3,14,2,20,40,60"]
}

test "the exported list's name says when the plan isn't ready" {
  tab = open_job(three_tube_job())
  pick(tab, "Export plugging list as CSV")
  for (number, loss) in [("1-1", "6"), ("1-3", "26")] { type_reading(tab, number, "Latest", loss) }

  pick(tab, "Export plugging list as CSV")
  expect tab.downloads().map(file => file.name)
    == ["E-9 plugging list (not ready).csv", "E-9 plugging list.csv"]
  expect tab.downloads()[0].text() == tab.downloads()[1].text()
}

type Flaw = nothing | condemned | uninspected | pass_over | bundle_over | too_fast

test "whatever holds a plan back, its export isn't named as if it were final" {
  var job = sound_job()
  flaw = each(Flaw.all)
  match flaw {
    :nothing => job.mark([id(1, 1)], :plug(:planned))
    :condemned => measure(edit job, [id(1, 1)], 10, 30)
    :uninspected => measure(edit job, [id(1, 1)], 4, none)
    :pass_over => job.mark(job.layout.ids()[..4], :plug(:planned))
    :bundle_over => job.mark(job.layout.ids()[17..23], :plug(:planned))
    :too_fast => job.limits.velocity = 1.5
  }

  tab = open_job(job)
  pick(tab, "Export plugging list as CSV")
  expect tab.downloads()[0].name
    == if flaw == :nothing { "E-1 plugging list.csv" } else { "E-1 plugging list (not ready).csv" }
}

test "the least to probe and the choice for first readings survive a rollover and a file" {
  var job = sampled_job()
  job.first_readings = :since_new
  tab = open_job(job)
  roll_over(tab, "2035-01-01")
  reopen_from_file(tab)

  tab.click("Setup")
  expect tab.value("Least to probe in a pass, %") == "30"
  expect tab.value("First readings") == "since_new"
}

test "the tubes to probe are exported, and can be imported once they're filled in" {
  tab = open_job(short_sample_job())
  expect to_probe(tab) == ["3-1 | 2 | Coverage", "3-4 | 2 | Coverage"]
  pick(tab, "Export tubes to probe as CSV")
  [exported] = tab.downloads() else panic("there should be one download")
  expect exported.name == "E-9 tubes to probe.csv"
  expect exported.text().lines() == ["Row,Tube,Wall loss %", "3,1,", "3,4,"]

  open_import(tab)
  load_csv(tab, exported.text().replace(",\r\n", ",NDD\r\n"))
  tab.click("Import")
  expect face(tab, "3-4") == "0" and tab.is_visible("Nothing’s left to probe.")
}

test "an obstruction survives a reload and a file, but not the next inspection" {
  tab = open_job(short_sample_job())
  toggle_obstructed(tab, "3-1")
  tab.reload()
  expect is_obstructed(tab, "3-1")

  saved = save_job_file(tab)
  roll_over(tab, "2035-01-01")
  expect not is_obstructed(tab, "3-1")

  open_job_file(tab, saved.body)
  tab.click("Replace")
  expect is_obstructed(tab, "3-1")
}
