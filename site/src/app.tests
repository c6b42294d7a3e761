import test_tabs { css, open_tab }
import ./driving { begin_import, classes, concerns, face, import_lines, open_job, pick, rows, tube }
import ./rules/fixtures { id, measure, new_year, sound_job }
import ./rules/layout { Layout }

with test_tabs

test "the first visit shows the sample, from either end" {
  tab = open_tab("/")
  expect tab.is_visible("E-2104 (sample)")
  expect classes(tab, "12-4") == "tube existing plug"
  expect classes(tab, "20-3") == "tube open verdict-uninspected"

  from_front = tab.attribute(tube("12-4"), "transform") else ""
  expect from_front.starts_with("translate(-")
  tab.click("Rear end")
  expect tab.attribute(tube("12-4"), "transform") == from_front.replace("(-", "(")
}

test "the example in README.md runs as it's shown" {
  set_time_limit(120s)
  tab = open_tab("/")
  pick(tab, "New exchanger…")
  for (field, typed) in [
    ("Tag", "E-1"), ("Tube-side flow, m³/h", "5"), ("Tube bore, mm", "20"),
    ("Tubes in each row", "3 / 3"),
    ("Tubes new on", "2015-01-01"), ("Earlier inspection on", "2023-01-01"),
    ("Latest inspection on", "2027-01-01"), ("Next shutdown on", "2031-01-01"),
    ("Plugged in a pass, %", "40"), ("Plugged in all, %", "40"),
  ] {
    tab.type(field, typed)
  }

  tab.click("Save")
  import_lines(tab, "Row,Tube,Wall loss %\n1,1,4\n1,2,10\n1,3,20\n2,1,40\n2,2,NDD\n2,3,5")
  begin_import(tab, "Row,Tube,Wall loss %\n1,1,6\n1,2,30\n1,3,30\n2,1,55\n2,2,3")
  tab.type("Inspection", "Latest, 1 Jan 2027")
  tab.click("Import")
  expect rows(tab, ".tube-table td:is(:nth-child(1), :nth-child(5), :nth-child(7))", 3) == [
    "2-1 | 73% | At limit",
    "1-2 | 50% | Won’t last",
    "2-3 | — | Not inspected",
    "1-3 | 40% | Watch",
    "1-1 | 8% | Will last",
    "2-2 | 6% | Will last",
  ]

  tab.click("Plug them")
  expect concerns(tab)
    == ["1 open tube missed the latest inspection, and can’t be counted as sound."]
  tab.click(tube("2-3"))
  tab.type("Latest loss, %", "6")
  tab.press("enter")
  expect tab.is_visible("This plan passes every check")

  tab.click("List and maps")
  expect tab.is_visible("Plug 2 tubes at both ends: 4 plugs")
  expect tab.texts(css(".plugging-list td:first-child")) == ["1-2", "2-1"]
}

test "each layer shows its own figure for a tube" {
  var job = sound_job()
  measure(edit job, [id(1, 1)], 10, 30)
  measure(edit job, [id(1, 2)], 2, none)
  tab = open_job(job)
  expect (face(tab, "1-1"), face(tab, "1-2"), face(tab, "1-3")) == ("50", "?", "8")
  expect classes(tab, "1-1") == "tube open shade-10"

  tab.click("Earlier inspection")
  expect (face(tab, "1-1"), face(tab, "1-2")) == ("10", "2") and tab.is_visible("1 Jan 2023")
  tab.click("Latest inspection")
  expect (face(tab, "1-1"), face(tab, "1-2")) == ("30", "?") and tab.is_visible("1 Jan 2027")
  tab.click("Plugging plan")
  expect (face(tab, "1-1"), face(tab, "1-2"), face(tab, "1-3")) == ("!", "?", "")
}

test "the slider moves the forecast, but not the date that tubes are judged by" {
  var job = sound_job()
  measure(edit job, [id(1, 1)], 10, 30)
  tab = open_job(job)
  tab.type("Forecast date", "-24")
  expect tab.is_visible("1 Jan 2029") and face(tab, "1-1") == "40"
  tab.type("Forecast date", "-49")
  expect tab.is_visible("1 Jan 2027") and face(tab, "1-1") == "30"
  expect concerns(tab) == ["1 open tube won’t last to the next shutdown."]
  tab.click("Back to the shutdown")
  expect face(tab, "1-1") == "50"
}

test "plugging the worn tubes shows what each pass loses, and can be undone" {
  var job = sound_job()
  measure(edit job, [id(1, 1), id(1, 2), id(1, 3), id(2, 9)], 10, 30)
  job.mark([id(4, 1)], :plug(:existing))
  tab = open_job(job)
  tab.click("Plug them")
  expect concerns(tab) == ["Pass 1 is 1 plug over its limit."]
  expect tab.texts(css(".gauge strong")) == ["20.0%", "3.4%", "10.0%"]
  expect tab.texts(css(".gauge p span")) == [
    "4 of 20 plugged, 3 allowed", "1.99 m/s (+25.0%)",
    "1 of 30 plugged, 4 allowed", "1.10 m/s (+3.4%)",
    "5 of 50 plugged, 5 allowed", "Tube friction +35.4%",
  ]
  expect tab.texts(css(".gauge.over h3")) == ["Pass 1"]
  expect tab.texts(css("#map .pass-label.over")) == ["Pass 1"]

  tab.click("Undo")
  expect concerns(tab) == ["4 open tubes won’t last to the next shutdown."]
  tab.click("Redo")
  tab.reload()
  expect face(tab, "2-9") == "2-9" and tab.is_disabled("Undo")
}

test "one uninspected tube keeps a plan from passing" {
  var job = sound_job()
  expect open_job(job).is_visible("This plan passes every check")
  measure(edit job, [id(3, 3)], 0, none)
  tab = open_job(job)
  expect not tab.is_visible("This plan passes every check")
  expect concerns(tab)
    == ["1 open tube missed the latest inspection, and can’t be counted as sound."]
}

test "a save that can't be read is reported" {
  tab = open_tab("/")
  tab.store(:unsent, "job", "\{")
  expect tab.has_text(css(".sidebar"), "couldn’t be read")
}

test "the page fits a phone, with its name showing" {
  set_time_limit(120s)
  tab = open_job(sound_job())
  tab.resize(390, 800)
  expect not tab.overflows_horizontally(css("html"))
  expect tab.bounding_box(css("h1")).width > 20.0
}

test "random use never breaks the page" {
  set_time_limit(120s)
  open_job(sound_job()).run_random_steps(150)
}

test "the smallest bundle and the longest run can be shown" {
  var job = sound_job().with_layout(Layout { rows: [1] })
  job.schedule.shutdown = new_year(9999)
  tab = open_job(job)
  tab.click("Show tube 1-1")
  expect face(tab, "1-1") == "100"
  tab.click("Plug it")
  expect concerns(tab) == [
    "Pass 1 is 1 plug over its limit.",
    "The bundle is 1 plug over its limit.",
    "A pass is fully plugged, so nothing can flow.",
  ]
}

test "a pass's bar shows its plugs, and the tubes that may yet need them" {
  var job = sound_job()
  job.mark([id(1, 1)], :plug(:planned))
  measure(edit job, [id(1, 1), id(1, 2), id(1, 3)], 10, 30)
  measure(edit job, job.layout.ids()[10..17], none, none)
  tab = open_job(job)
  for (part, style) in [
    ("plugged", "width: 10"), ("condemned", "width: 20"), ("uninspected", "width: 70"),
    ("limit", "left: 30"),
  ] {
    expect tab.attribute(css(".gauge:first-of-type .bar-{part}"), "style") == "{style}%;"
  }
}

test "the bundle is flagged when it's over its limit and no pass is" {
  var job = sound_job()
  job.mark(job.layout.ids()[17..23], :plug(:planned))
  tab = open_job(job)
  expect concerns(tab) == ["The bundle is 1 plug over its limit."]
  expect tab.texts(css(".gauge.over h3")) == ["Bundle"]
  tab.click("List and maps")
  expect tab.texts(css(".capacity .danger")) == ["OVER 10.0%"]
}
