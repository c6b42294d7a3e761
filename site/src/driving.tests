// Steps that the page tests share.
import json
import test_tabs { BrowserTab, css, open_tab }
import ./rules/job { Job }
import ./views/format { loss }

pub fn open_job(job: Job) -> BrowserTab {
  tab = open_tab("/")
  tab.store(:unsent, "job", json.encode(job))
  tab
}

pub fn concerns(tab: BrowserTab) -> List<Text> { tab.texts(css(".sidebar .findings li span")) }

// What's written in a tube on the working map.
pub fn face(tab: BrowserTab, number: Str) -> Text {
  tab.texts(css("#map [data-tube='{number}'] text")).join("-")
}

// The working map's tube with this number.
pub fn tube(number: Str) -> Text { css("#map [data-tube='{number}']") }

pub fn classes(tab: BrowserTab, number: Str) -> Text {
  tab.attribute(tube(number), "class") else panic("every tube has a class")
}

pub fn start_next_inspection(tab: BrowserTab, shutdown: Str) {
  tab.click("File")
  tab.click("Start the next inspection…")
  tab.type("Next shutdown on", shutdown)
  tab.click("Save")
}

// The selected tube's verdict, and any loss that it's given at the shutdown.
pub fn forecast(tab: BrowserTab) -> List<Text> {
  tab.texts(css(".inspector .verdict-badge, .figures div:nth-child(2) dd"))
}

// `field` is "Earlier" or "Latest".
pub fn type_reading(tab: BrowserTab, number: Str, field: Str, loss: Str) {
  tab.click("Show tube {number}")
  tab.type("{field} loss, %", loss)
  tab.press("enter")
}

pub fn change_setup(tab: BrowserTab, field: Str, typed: Str) {
  tab.click("Setup")
  tab.type(field, typed)
  tab.click("Save")
}

pub fn rows(tab: BrowserTab, cells: Str, width: Int) -> List<Text> {
  tab.texts(css(cells)).chunks(width).list().map(row => row.join(" | "))
}

pub fn to_probe(tab: BrowserTab) -> List<Text> { rows(tab, ".probe-list td:not([colspan])", 3) }

pub fn pick(tab: BrowserTab, item: Str) {
  tab.click("File")
  tab.click(item)
}

// Both of these leave the tube selected.
pub fn toggle_obstructed(tab: BrowserTab, number: Str) {
  tab.click("Show tube {number}")
  tab.click("Obstructed")
}

pub fn is_obstructed(tab: BrowserTab, number: Str) -> Bool {
  tab.click("Show tube {number}")
  tab.is_checked("Obstructed")
}

// This goes to the latest inspection, unless the earlier one is showing.
pub fn import_lines(tab: BrowserTab, lines: Str) {
  pick(tab, "Import readings…")
  tab.type("Readings", lines)
  tab.click("Import")
}

pub fn saved_job(tab: BrowserTab) -> Job {
  json.decode<Job>(tab.stored(:unsent, "job") else panic("a job has been saved"))
}

// Each tube whose saved record isn't as it was in this job, with its latest loss and its plug.
pub fn changes_since(tab: BrowserTab, before: Job) -> List<Text> {
  after = saved_job(tab)
  after.layout.ids().filter(id => after.record(id) != before.record(id)).map(id => {
    record = after.record(id)
    "{id.label()} {loss(record.readings.latest)} {record.plug.name}"
  })
}
