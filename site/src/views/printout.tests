import test_tabs { BrowserTab, css, open_tab }
import ../driving { change_setup, import_lines, open_job, rows, to_probe, type_reading }
import ../rules/fixtures {
  blank_job, four_years_on, id, measure, obstructed, sampled_job, sound_job, three_tube_job,
}
import ../rules/layout { Layout }

with test_tabs

fn open_preview() -> BrowserTab {
  var job = sound_job()
  measure(edit job, [id(3, 14), id(4, 1)], 20, 40)
  measure(edit job, [id(1, 2), id(2, 5)], none, none)
  job.mark([id(3, 14), id(1, 2)], :plug(:planned))
  job.mark([id(2, 1), id(2, 2), id(2, 3)], :plug(:existing))
  tab = open_job(job)
  tab.click("List and maps")
  tab
}

test "the list has the new plugs in order, and names the tubes that are left in doubt" {
  tab = open_preview()
  expect tab.is_visible("Plug 2 tubes at both ends: 4 plugs")
  expect rows(tab, ".plugging-list td:not(:has(.tick-box))", 6)
    == ["1-2 | 1 | — | — | — | Not inspected", "3-14 | 2 | 20% | 40% | 60% | Won’t last"]
  expect tab.texts(css(".numbers")) == [
    "Plugged before (3): 2-1, 2-2, 2-3",
    "Left open, but won’t last (1): 4-1",
    "Left open, but not inspected (1): 2-5",
    "Plug now (2): 1-2, 3-14",
    "Plug now (2): 1-2, 3-14",
  ]
}

test "the sheets check each pass and the bundle, and all carry the warning" {
  tab = open_preview()
  expect rows(tab, ".capacity tbody :is(th, td)", 7) == [
    "Pass 1 | 20 | 4 | 3 | 20.0% | OVER 15.0% | 1.99 m/s (+25.0%)",
    "Pass 2 | 30 | 1 | 4 | 3.4% | Within 15.0% | 1.10 m/s (+3.4%)",
    "Bundle | 50 | 5 | 5 | 10.0% | Within 10.0% | —",
  ]
  expect tab.texts(css(".sheet")).count(sheet => sheet.contains("This plan isn’t ready")) == 3
}

test "each plug is on both printed maps under its number, mirrored" {
  tab = open_preview()
  for (end, sign, side) in [("front", 1, "left"), ("rear", -1, "right")] {
    sheet = ".sheet-{end} .tubesheet"
    expect rows(tab, "{sheet} .plug text", 2) == ["1 | 2", "2 | 1", "2 | 2", "2 | 3", "3 | 14"]
    expect tab.attribute(css("{sheet} [data-tube='1-2']"), "transform")
      == "translate({sign * -105} -46)"
    expect tab.attribute(css("{sheet} [data-tube='3-14']"), "transform")
      == "translate({sign * 195} 20)"
    expect tab.attribute(css("{sheet} .row-number", text: "1"), "x") == "{sign * -163}"
    expect tab.has_text(css(".sheet-{end} .bearings"), "tubes count from the {side}")
  }
}

test "the browser's own Print gives the whole list and both maps, and no controls" {
  var job = sound_job()
  job.mark(job.layout.ids(), :plug(:planned))
  tab = open_job(job)
  expect not tab.is_visible(css(".sheet-rear"))

  tab.set_printing(true)
  expect tab.is_visible(css(".sheet-front")) and tab.is_visible(css(".sheet-rear"))
  expect tab.count(css(".plugging-list tbody tr")) == 50
  expect tab.has_text(css(".capacity"), "No flow") and not tab.is_visible(css("#map"))
}

test "the table of tubes and the printed list give a kept reading's date" {
  var job = four_years_on(three_tube_job())
  job.mark([id(1, 2), id(1, 3)], :plug(:planned))
  tab = open_job(job)
  expect tab.texts(css(".tube-table td:nth-child(3)")) == ["80%", "25% (1 Jan 2023)", "6%"]
  tab.click("List and maps")
  expect rows(tab, ".plugging-list td:not(:has(.tick-box))", 6)
    == ["1-2 | 1 | 6% | — | — | Not inspected", "1-3 | 1 | 25% (1 Jan 2023) | — | 62% | Won’t last"]
}

test "the preview says when the maps are too fine for A4, and names a larger paper" {
  set_time_limit(120s)
  (size, warning) = each(
    (10, ""),
    (
      30,
      "On A4, some type on these maps would be under 5 points, which is too small to read. Print them on A3 or larger paper, in portrait.",
    ),
  )
  tab = open_job(blank_job().with_layout(Layout { rows: List.filled(size, size) }))
  tab.click("List and maps")
  expect tab.texts(css(".paper-warning")).join("") == warning
}

test "the list says how many open tubes rely on Since new" {
  tab = open_job(sampled_job())
  type_reading(tab, "3-1", "Latest", "28")
  expect tab.count(css(".reliance")) == 0
  change_setup(tab, "First readings", "Since new")
  tab.click("List and maps")
  expect tab.texts(css(".reliance")) == [
    "First readings: Since new. 1 open tube relies on that choice, having no earlier reading. Without it, 1 more would be condemned.",
  ]

  // The first would pass either way, the second fails either way, and the third is plugged.
  tab.click("Back to the map")
  for (number, loss) in [("3-2", "5"), ("3-3", "45"), ("3-4", "28")] {
    type_reading(tab, number, "Latest", loss)
  }

  tab.type("State", "Plug now")
  tab.click("List and maps")
  expect tab.has_text(css(".reliance"), "3 open tubes rely on that choice")
  expect tab.has_text(css(".reliance"), "Without it, 1 more would")
}

test "the sample's last two tubes, once obstructed, are marked from either end and are printed" {
  set_time_limit(120s)
  tab = open_tab("/")
  change_setup(tab, "Least to probe in a pass, %", "25")
  expect to_probe(tab) == ["6-10 | 1 | Beside damage", "7-10 | 1 | Beside damage"]
  tab.click("List and maps")
  before = tab.texts(css(".numbers"))
  expect not tab.has_text(css(".printout"), "Obstructed")
  tab.click("Back to the map")

  import_lines(tab, "6,10,OBS\n7,10,OBS")
  expect tab.is_visible("Nothing’s left to probe.")
  for end in ["Rear end", "Front end"] {
    tab.click(end)
    expect tab.count(css("#map .obstructed-mark")) == 2 and tab.count(css("#map .probe-mark")) == 0
    for number in ["6-10", "7-10"] {
      expect tab.count(css("#map [data-tube='{number}'] .obstructed-mark")) == 1
    }
  }

  tab.click("List and maps")
  expect tab.texts(css(".numbers")) == before[..3] + ["Obstructed (2): 6-10, 7-10"] + before[3..]
  expect tab.texts(css(".sheet [data-tube='6-10'] text")) == ["?", "?"]
}

test "the list names just the obstructed tubes that are open, condemned or not" {
  var job = obstructed(blank_job(), [id(3, 1), id(1, 1), id(1, 2), id(1, 3)])
  job.mark([id(1, 1)], :reading(:earlier, 60))
  job.mark([id(1, 2)], :plug(:planned))
  job.mark([id(1, 3)], :plug(:existing))
  tab = open_job(job)
  tab.click("List and maps")
  expect tab.texts(css(".numbers")).has("Obstructed (2): 1-1, 3-1")
}
