import json
import test_tabs { BrowserTab, css }
import ../driving {
  begin_import, face, forecast, import_lines, is_obstructed, load_csv, open_import, open_job,
  reading_dates, save_from_another_tab, saved_job, saved_text, to_probe, tube, type_reading,
}
import ../rules/fixtures {
  four_years_on, id, measured, obstructed, short_sample_job, sound_job, three_tube_job,
}

with test_tabs

test "a file's readings go to the chosen inspection, and leave the rest alone" {
  tab = open_job(sound_job())
  open_import(tab)
  load_csv(tab, "row,tube,loss\n2,3,41\n2,4,\n")
  tab.type("Inspection", "Earlier, 1 Jan 2023")
  tab.click("Import")
  tab.click("Replace them")
  expect (face(tab, "2-3"), face(tab, "2-4"), face(tab, "3-2")) == ("41", "?", "4")
  tab.click("Latest inspection")
  expect face(tab, "2-3") == "6"
}

test "one bad line imports nothing" {
  tab = open_job(sound_job())
  import_lines(tab, "1,1,70\n9,1,20")
  expect tab.is_visible("Line 2: this bundle has no tube 9-1.")
  tab.click("Cancel")
  expect face(tab, "1-1") == "8"
}

test "a file that isn't UTF-8 is refused, and leaves nothing to import" {
  tab = open_job(short_sample_job())
  begin_import(tab, "1,1,9")

  // This is "1,1,9" in UTF-16, after a byte order mark.
  load_csv(tab, [0xff, 0xfe, '1', 0, ',', 0, '1', 0, ',', 0, '9', 0])
  expect tab.texts(css("dialog [role=alert]"))
    == ["That file isn’t UTF-8 text. Save it as CSV first."]
  expect tab.value("Readings") == ""
  tab.click("Import")
  expect tab.texts(css("dialog [role=alert]")) == ["There are no readings to import."]
  expect saved_job(tab) == short_sample_job()
}

fn import_into_three_tubes(lines: Str) -> BrowserTab {
  tab = open_job(three_tube_job())
  tab.click("Latest inspection")
  import_lines(tab, lines)
  tab
}

fn readings(tab: BrowserTab) -> Text { tab.texts(css("#map .tube text")).join(" ") }

test "an import that would lower or erase a reading asks first, and is one step to undo" {
  tab = import_into_three_tubes("1,1,NDD\n1,2,\n1,3,26")
  expect readings(tab) == "80 6 ?"
  expect tab.texts(css("dialog h2")) == ["This import would lower or erase 2 readings"]
  expect tab.texts(css("dialog td")) == ["1-1", "80%", "0%", "1-2", "6%", "None"]

  (answer, expected) =
    each(("Keep the deeper readings", "80 6 26"), ("Replace them", "0 ? 26"), ("Cancel", "80 6 ?"))
  tab.click(answer)
  expect readings(tab) == expected and tab.count(css("dialog")) == 0
  if answer != "Cancel" { tab.click("Undo") }
  expect readings(tab) == "80 6 ?" and tab.is_disabled("Undo")
}

test "an import that lowers nothing asks nothing" {
  tab = import_into_three_tubes("1,1,80\n1,2,7\n1,3,")
  expect readings(tab) == "80 7 ?" and tab.count(css("dialog")) == 0
}

test "Enter keeps the deeper readings, and says so" {
  tab = import_into_three_tubes("1,1,79\n1,2,\n1,3,26")
  tab.press("enter")
  expect readings(tab) == "80 6 26"
  expect tab.is_visible("Imported the results for 1 tube, and kept 2 deeper readings.")
}

test "a reading that another tab saves during the question isn't lowered by the answer" {
  tab = import_into_three_tubes("1,1,NDD\n1,3,26")
  var theirs = three_tube_job()
  (tube, listed, kept, counts) = each(
    (1, "1-1 90% 0%", "90 6 26", "1 tube, and kept 1 deeper reading"),
    (3, "1-1 80% 0% 1-3 90% 26%", "80 6 90", "0 tubes, and kept 2 deeper readings"),
  )
  theirs.mark([id(1, tube)], :reading(:latest, 90))
  save_from_another_tab(tab, theirs, is_heard: each(true, false))
  tab.click("Replace them")
  expect saved_text(tab) == json.encode(theirs)
  expect tab.texts(css("dialog td")).join(" ") == listed

  tab.click("Keep the deeper readings")
  expect readings(tab) == kept and tab.is_visible("Imported the results for {counts}.")
}

test "the readings that are kept include one that another tab saved during the question" {
  tab = import_into_three_tubes("1,1,NDD\n1,3,26")
  save_from_another_tab(tab, measured(three_tube_job(), [id(1, 3)], 25, 90), is_heard: false)
  tab.click("Keep the deeper readings")
  expect readings(tab) == "80 6 90"
  expect tab.is_visible("Imported the results for 0 tubes, and kept 2 deeper readings.")
}

test "an answer is refused if another tab has changed the setup since the question" {
  tab = import_into_three_tubes("1,1,NDD")
  var theirs = three_tube_job()
  theirs.tag = "E-10"
  save_from_another_tab(tab, theirs)
  tab.click("Replace them")
  expect readings(tab) == "80 6 ?"
  expect tab.has_text(css("dialog"), "Another tab has changed this job’s setup")
}

const first_list: List<Text> = ["3-1 | 2 | Coverage", "3-4 | 2 | Coverage"]

test "the help mentions OBS" {
  tab = open_job(sound_job())
  open_import(tab)
  expect tab.has_text(css("dialog .muted"), "OBS marks a tube as obstructed")
}

test "OBS takes a tube off the list, in the same step as the other lines" {
  tab = open_job(short_sample_job())
  import_lines(tab, "3,1,OBS\n3,4,NDD")
  expect tab.is_visible("Imported the results for 2 tubes.")
  expect is_obstructed(tab, "3-1") and face(tab, "3-4") == "0"
  expect to_probe(tab) == ["4-2 | 2 | Coverage"]
  tab.click("Undo")
  expect to_probe(tab) == first_list and tab.is_disabled("Undo")
}

test "OBS marks nothing in a table that's refused, or at the earlier inspection" {
  tab = open_job(short_sample_job())
  import_lines(tab, "3,1,OBS\n3,4,OB")
  expect tab.is_visible("Line 2: “ob” isn’t a loss from 0 to 100.")
  tab.click("Cancel")
  expect tab.is_disabled("Undo")

  tab.click("Earlier inspection")
  import_lines(tab, "3,1,OBS")
  expect face(tab, "3-1") == "?" and not is_obstructed(tab, "3-1")
  expect to_probe(tab) == first_list and tab.count(css("dialog")) == 0
}

type Way = typed | painted | imported

test "a blank leaves a tube obstructed, and a latest reading clears it however it comes" {
  set_time_limit(120s)
  tab = open_job(obstructed(short_sample_job(), [id(3, 1)]))
  import_lines(tab, "3,1,")
  expect is_obstructed(tab, "3-1")
  match each(Way.all) {
    :typed => type_reading(tab, "3-1", "Latest", "4")
    :painted => {
      tab.click("Paint loss")
      tab.type("Loss to paint, %", "4")
      tab.click(tube("3-1"))
    }
    :imported => import_lines(tab, "3,1,4")
  }

  expect not is_obstructed(tab, "3-1")
    and forecast(tab) == "Will last | 1.0% a year | 8% | Jan 2073"
  expect to_probe(tab) == ["3-4 | 2 | Coverage"]
}

test "OBS asks before it erases a reading, and doesn't mark a tube whose reading is kept" {
  tab = import_into_three_tubes("1,1,OBS\n1,3,OBS")
  expect tab.texts(css("dialog td")) == ["1-1", "80%", "None"]
  (answer, loss, marks) = each(
    ("Keep the deeper readings", "80", (false, true)),
    ("Replace them", "", (true, true)),
    ("Cancel", "80", (false, false)),
  )
  tab.click(answer)
  expect (is_obstructed(tab, "1-1"), is_obstructed(tab, "1-3")) == marks
  tab.click("Show tube 1-1")
  expect tab.value("Latest loss, %") == loss
}

test "an import that would raise an earlier reading asks first, and by default keeps it" {
  tab = open_job(measured(short_sample_job(), [id(4, 4)], 10, 30))
  tab.click("Show tube 4-4")
  tab.click("Earlier inspection")
  import_lines(tab, "4,4,30\n1,1,5\n3,1,4")
  expect tab.texts(css("dialog td")) == ["4-4", "10%", "30%"]
  expect tab.texts(css("dialog h2")) == ["This import would change 1 earlier reading"]
  expect tab.is_focused("Keep the existing readings")

  (answer, outlook, filled_in) = each(
    ("Keep the existing readings", "Won’t last | 5.0% a year | 50% | Jan 2031", "4"),
    ("Replace them", "Watch | 2.5% a year | 40% | Jan 2035", "4"),
    ("Cancel", "Won’t last | 5.0% a year | 50% | Jan 2031", "?"),
  )
  tab.click(answer)
  expect forecast(tab) == outlook and face(tab, "3-1") == filled_in
  expect tab.is_visible("Imported the results for 2 tubes, and kept 1 existing reading.")
    == answer.starts_with("Keep")
}

test "an import that would redate an earlier reading asks first, and gives both dates" {
  tab = open_job(four_years_on(measured(short_sample_job(), [id(4, 4)], 10, none)))
  import_lines(tab, "4,4,33")
  tab.click("Show tube 4-4")
  tab.click("Earlier inspection")
  import_lines(tab, "4,4,10\n1,1,")
  expect tab.texts(css("dialog td"))
    == ["1-1", "6%", "None", "4-4", "10% (1 Jan 2023)", "10% (1 Jan 2027)"]

  (answer, date, outlook) = each(
    ("Keep the existing readings", "1 Jan 2023", "Watch | 2.9% a year | 44% | Nov 2036"),
    ("Replace them", "1 Jan 2027", "Won’t last | 5.8% a year | 56% | Dec 2033"),
    ("Cancel", "1 Jan 2023", "Watch | 2.9% a year | 44% | Nov 2036"),
  )
  tab.click(answer)
  expect reading_dates(tab)[0] == date and forecast(tab) == outlook
}
