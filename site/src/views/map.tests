import test_tabs { BoundingBox, css, wait }
import ../driving { classes, face, import_lines, open_job, save_from_another_tab, tube }
import ../rules/fixtures { blank_job, four_years_on, id, measure, obstructed, sound_job }
import ../rules/layout { Layout }
import ../viewpoint { Layer }

with test_tabs

test "a pass's label and the selection follow their tubes to the other end" {
  tab = open_job(sound_job()
    .with_layout(Layout { rows: [4, 4, 4], partitions: [1], is_split: true }))
  tab.click("Show tube 1-1")
  for (end, is_on_left) in [("Front end", true), ("Rear end", false)] {
    tab.click(end)
    label_place = tab.attribute(css("#map .pass-label", text: "Pass 1"), "transform") else ""
    expect label_place.starts_with("translate(-") == is_on_left
    expect tab.attribute(css("#map .selection"), "cx") == (if is_on_left { "-67" } else { "67" })
  }
}

test "a partition is drawn midway between its rows" {
  tab = open_job(sound_job().with_layout(Layout { rows: [4, 5, 4], partitions: [1] }))
  expect ["1", "2"].map(row => tab.attribute(css("#map .row-number", text: row), "y") else "")
    == ["-33", "7"]
  expect tab.attribute(css("#map .partition"), "y1") == "-13"
}

test "on the screen too, the styles leave the rear as the front's mirror image" {
  tab = open_job(sound_job())
  for (end, is_on_left) in [("Front end", true), ("Rear end", false)] {
    tab.click(end)
    (first, last) = (tab.bounding_box(tube("1-1")), tab.bounding_box(tube("4-15")))
    expect (first.x < last.x) == is_on_left and first.y < last.y
  }

  tab.click("List and maps")
  for (end, is_on_left) in [("front", true), ("rear", false)] {
    first = tab.bounding_box(css(".sheet-{end} [data-tube='1-1']"))
    last = tab.bounding_box(css(".sheet-{end} [data-tube='4-15']"))
    expect (first.x < last.x) == is_on_left and first.y < last.y
  }
}

test "a pass's label hides no part of the widest row's number" {
  tab = open_job(sound_job().with_layout(Layout { rows: [10, 24, 10], is_split: true }))
  label = tab.bounding_box(css("#map .pass-label", text: "Pass 1"))
  expect not label.overlaps(tab.bounding_box(css("#map .row-number", text: "2")))
}

test "a narrow pass's label is level with it, and not with the pass above" {
  tab = open_job(sound_job().with_layout(Layout { rows: List.filled(21, 4), partitions: [1, 2] }))
  label = tab.bounding_box(css("#map .pass-label", text: "Pass 2"))
  own = tab.bounding_box(tube("2-4"))
  expect own.y < label.y + label.height / 2.0 < own.y + own.height
}

test "only the latest inspection's map and its key have the mark for an obstruction" {
  var job = obstructed(blank_job(), [id(1, 1), id(1, 2)])
  job.mark([id(1, 2)], :plug(:planned))
  tab = open_job(job)
  for layer in ["Earlier inspection", "Wear forecast", "Plugging plan"] {
    tab.click(layer)
    expect tab.count(css(".obstructed-mark")) == 0 and face(tab, "1-1") == "?"
  }

  tab.click("Latest inspection")
  expect classes(tab, "1-1") == "tube open obstructed"
  expect classes(tab, "1-2") == "tube planned obstructed"
  expect tab.texts(css(".stage .legend li:has(.obstructed-mark)")) == ["Obstructed"]
  tab.click("Show tube 1-1")
  expect tab.is_visible("1-1: Not inspected. Open. Obstructed.")

  import_lines(tab, "1,1,NDD\n1,2,NDD")
  expect tab.count(css(".obstructed-mark")) == 0
}

test "the map's place depends on the window, and not on what's recorded or which layer shows" {
  set_time_limit(240s)
  bare = blank_job().with_layout(Layout { rows: [4, 4] })

  // This has every entry that a key can have: an older reading, an obstruction and a cluster.
  var marked = copy bare
  measure(edit marked, [id(1, 1)], 10, none)
  marked.mark([id(2, 1), id(2, 2), id(2, 3)], :plug(:existing))
  marked = obstructed(four_years_on(marked), [id(1, 2)])

  tab = open_job(bare)
  var places = Map<Int, BoundingBox>()
  for job in [bare, marked] {
    save_from_another_tab(tab, job)
    for layer in Layer.all {
      tab.click(layer.label)
      for width in [320, 700, 701, 800, 900, 1050, 1051, 1180, 1280, 1366, 1440, 1600, 1920] {
        tab.resize(width, 768)
        place = tab.bounding_box(css("#map"))
        expect (width, places.get_or_insert(width, place)) == (width, place)

        // Keeping the map still mustn't cost the key its last line.
        last = tab.bounding_box(css(".stage .legend li:last-child"))
        key = tab.bounding_box(css(".stage .legend"))
        expect last.y + last.height <= key.y + key.height
      }
    }
  }
}

test "a page that's scrolled stays still as a reading changes what's below the map" {
  set_time_limit(240s)
  (width, height, scroll) =
    each((390, 1100, 400.0), (900, 1200, 900.0), (1400, 1500, 5000.0), (600, 2500, 5000.0))
  var job = sound_job().with_layout(Layout { rows: [3] })
  measure(edit job, [id(1, 1), id(1, 2)], 10, 30)
  tab = open_job(job)
  tab.resize(width, height)
  tab.click(tube("1-3"))
  tab.scroll_by(css(".top-bar"), 0.0, scroll)
  for typed in ["", "60", "6"] {
    tab.type("Latest loss, %", typed)
    wait(1s)
    before = tab.bounding_box(css("#map"))
    tab.press("enter")
    wait(1s)
    expect tab.bounding_box(css("#map")) == before
  }
}
