// Steps that the page tests share.
import json
import test_tabs { BrowserTab, TestFile, css, open_tab }
import ./rules/job { Job }
import ./views/format { loss }

// The job that the browser keeps

pub fn open_job(job: Job) -> BrowserTab {
  tab = open_tab("/")
  save_from_another_tab(tab, job)
  tab
}

// A tab that's frozen doesn't hear of the save.
pub fn save_from_another_tab(tab: BrowserTab, job: Job, is_heard: Bool = true) {
  tab.store(:unsent, "job", json.encode(job), is_heard: is_heard)
}

pub fn saved_text(tab: BrowserTab) -> Text {
  tab.stored(:unsent, "job") else panic("a job has been saved")
}

pub fn saved_job(tab: BrowserTab) -> Job { json.decode<Job>(saved_text(tab)) }

// Each tube whose saved record isn't as it was in this job, with its latest loss and its plug.
pub fn changes_since(tab: BrowserTab, before: Job) -> List<Text> {
  after = saved_job(tab)
  after.layout.ids().filter(id => after.record(id) != before.record(id)).map(id => {
    record = after.record(id)
    "{id.label()} {loss(record.readings.latest)} {record.plug.name}"
  })
}

// The File menu and Setup

pub fn pick(tab: BrowserTab, item: Str) {
  tab.click("File")
  tab.click(item)
}

pub fn save_job_file(tab: BrowserTab) -> TestFile {
  pick(tab, "Save job to a file")
  [saved] = tab.downloads() else panic("there should be one download")
  saved
}

// This leaves unanswered any question about replacing the job.
pub fn open_job_file(tab: BrowserTab, body: [u8], name: Str = "job.json") {
  tab.add_file(name, "application/json", body)
  tab.type(css("#job-file"), name)
}

pub fn replace_with_sample(tab: BrowserTab) {
  pick(tab, "Open the sample")
  tab.click("Replace")
}

// Saves the job to a file, puts the sample in its place, and opens the file.
pub fn reopen_from_file(tab: BrowserTab) {
  saved = save_job_file(tab)
  replace_with_sample(tab)
  open_job_file(tab, saved.body)
}

pub fn open_import(tab: BrowserTab) { pick(tab, "Import readings…") }

pub fn load_csv(tab: BrowserTab, body: [u8]) {
  tab.add_file("readings.csv", "text/csv", body)
  tab.type(css("dialog input[type=file]"), "readings.csv")
}

// Does all but press Import.
pub fn begin_import(tab: BrowserTab, lines: Str) {
  open_import(tab)
  tab.type("Readings", lines)
}

// This goes to the latest inspection, unless the earlier one is showing.
pub fn import_lines(tab: BrowserTab, lines: Str) {
  begin_import(tab, lines)
  tab.click("Import")
}

// Does all but press Save.
pub fn begin_rollover(tab: BrowserTab, shutdown: Str) {
  pick(tab, "Start the next inspection…")
  tab.type("Next shutdown on", shutdown)
}

pub fn roll_over(tab: BrowserTab, shutdown: Str) {
  begin_rollover(tab, shutdown)
  tab.click("Save")
}

pub fn change_setup(tab: BrowserTab, field: Str, typed: Str) {
  tab.click("Setup")
  tab.type(field, typed)
  tab.click("Save")
}

// The working map

pub fn tube(number: Str) -> Text { css("#map [data-tube='{number}']") }

// What's written in a tube.
pub fn face(tab: BrowserTab, number: Str) -> Text {
  tab.texts(css("#map [data-tube='{number}'] text")).join("-")
}

pub fn classes(tab: BrowserTab, number: Str) -> Text {
  tab.attribute(tube(number), "class") else panic("every tube has a class")
}

// The selected tube. A step that takes a tube's number leaves that tube selected.

// Its verdict, and then any rate, loss at the shutdown and month that it reaches its limit.
pub fn forecast(tab: BrowserTab) -> Text {
  tab.texts(css(".inspector .verdict-badge, .figures dd")).join(" | ")
}

pub fn forecast_for(tab: BrowserTab, number: Str) -> Text {
  tab.click("Show tube {number}")
  forecast(tab)
}

pub fn reading_dates(tab: BrowserTab) -> List<Text> { tab.texts(css(".tube-fields small")) }

// `field` is "Earlier" or "Latest".
pub fn type_reading(tab: BrowserTab, number: Str, field: Str, loss: Str) {
  tab.click("Show tube {number}")
  tab.type("{field} loss, %", loss)
  tab.press("enter")
}

pub fn toggle_obstructed(tab: BrowserTab, number: Str) {
  tab.click("Show tube {number}")
  tab.click("Obstructed")
}

pub fn is_obstructed(tab: BrowserTab, number: Str) -> Bool {
  tab.click("Show tube {number}")
  tab.is_checked("Obstructed")
}

// The plan's lists

pub fn concerns(tab: BrowserTab) -> List<Text> { tab.texts(css(".sidebar .findings li span")) }

pub fn rows(tab: BrowserTab, cells: Str, width: Int) -> List<Text> {
  tab.texts(css(cells)).chunks(width).list().map(row => row.join(" | "))
}

pub fn to_probe(tab: BrowserTab) -> List<Text> { rows(tab, ".probe-list td:not([colspan])", 3) }
