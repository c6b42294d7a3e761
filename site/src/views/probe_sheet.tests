import test_tabs { css, open_tab }
import ../driving { change_setup, open_job, rows }
import ../rules/fixtures { sampled_job }

with test_tabs

test "the probe sheet marks its tubes where the same end's plugging map has them" {
  tab = open_tab("/")
  change_setup(tab, "Least to probe in a pass, %", "25")
  (end, name, side) = each(("Front end", "front", "left"), ("Rear end", "rear", "right"))
  tab.click(end)
  tab.click("List and maps")
  expect tab.count(css(".probe-sheet, .sheet .probe-mark")) == 0
  places =
    ["6-10", "7-10"].map(it => tab.attribute(css(".sheet-{name} [data-tube='{it}']"), "transform"))

  tab.click("Back to the map")
  tab.click("Probe sheet")
  expect tab.texts(css(".title-block h2")) == ["Probe sheet", "{end} probe map"]
  expect tab.has_text(css(".bearings"), "tubes count from the {side}")
  expect rows(tab, ".probe-table td:not(:has(.reading-box))", 3)
    == ["6-10 | 1 | Beside damage", "7-10 | 1 | Beside damage"]
  expect tab.count(css(".reading-box")) == 2
    and tab.count(css(".sheet .tubesheet .probe-mark")) == 2
  for index, number in ["6-10", "7-10"] {
    marked = css(".sheet [data-tube='{number}']:has(.probe-mark)")
    expect tab.attribute(marked, "transform") == places[index]
    expect tab.attribute(marked, "class") == "tube open verdict-uninspected"
  }

  tab.click("Export as CSV")
  expect tab.downloads()[0].text().lines()[1..] == ["6,10,", "7,10,"]

  // The browser's own Print gives the list and maps again.
  tab.click("Back to the map")
  expect tab.count(css(".probe-sheet")) == 0 and tab.count(css(".sheet-rear")) == 1
}

test "a probe sheet with no tubes says so" {
  tab = open_job(sampled_job())
  tab.click("Probe sheet")
  expect tab.has_text(css(".probe-table"), "Nothing’s left to probe.")
}
