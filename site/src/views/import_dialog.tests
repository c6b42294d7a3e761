import test_tabs { BrowserTab, css }
import ../driving { face, open_job }
import ../rules/fixtures { sound_job }

with test_tabs

fn open_import() -> BrowserTab {
  tab = open_job(sound_job())
  tab.click("File")
  tab.click("Import readings…")
  tab
}

test "a file's readings go to the chosen inspection, and leave the rest alone" {
  tab = open_import()
  tab.add_file("probe.csv", "text/csv", "row,tube,loss\n2,3,41\n2,4,\n".bytes)
  tab.type(css("dialog input[type=file]"), "probe.csv")
  tab.type("Inspection", "Earlier, 1 Jan 2023")
  tab.click("Import")
  expect (face(tab, "2-3"), face(tab, "2-4"), face(tab, "3-2")) == ("41", "?", "4")
  tab.click("Latest inspection")
  expect face(tab, "2-3") == "6"
}

test "one bad line imports nothing" {
  tab = open_import()
  tab.type("Readings", "1,1,70\n9,1,20")
  tab.click("Import")
  expect tab.is_visible("Line 2: this bundle has no tube 9-1.")
  tab.click("Cancel")
  expect face(tab, "1-1") == "8"
}
