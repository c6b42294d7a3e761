import test_tabs { BrowserTab, css, open_tab, wait }
import ./driving { classes, face, open_job, tube }
import ./rules/fixtures { blank_job, sound_job }

with test_tabs

fn ready_to_paint() -> BrowserTab {
  tab = open_job(blank_job())
  tab.click("Latest inspection")
  tab.click("Paint loss")
  tab
}

fn painted_count(tab: BrowserTab) -> Int { tab.count(css("#map .tube:not(.verdict-uninspected)")) }

test "a drag paints every tube on its way, for one inspection, as one step" {
  tab = ready_to_paint()
  tab.type("Loss to paint, %", "35")
  tab.drag(tube("3-2"), tube("3-9"))
  expect painted_count(tab) == 8 and face(tab, "3-5") == "35"

  tab.click("Earlier inspection")
  expect painted_count(tab) == 0
  tab.click("Latest inspection")
  tab.click("Undo")
  expect painted_count(tab) == 0 and tab.is_disabled("Undo")
}

test "erasing makes a tube uninspected again, and not zero" {
  tab = ready_to_paint()
  tab.click("Paint 0%")
  tab.click("Brush of 7")
  tab.click(tube("3-8"))
  expect painted_count(tab) == 7 and face(tab, "3-8") == "0"

  tab.click("Erase reading")
  tab.click("Brush of 1")
  tab.click(tube("3-8"))
  expect painted_count(tab) == 6 and face(tab, "3-8") == "?"
}

test "nothing is painted while the loss isn't a valid number" {
  tab = ready_to_paint()
  tab.type("Loss to paint, %", each("", "120"))
  tab.click(tube("1-1"))
  expect painted_count(tab) == 0 and tab.is_visible("Enter 0 to 100 to paint.")
  expect tab.value("Loss to paint, %") != "20"
}

test "a plug that's placed from the rear is on the same tube from the front" {
  tab = open_job(sound_job())
  tab.click("Rear end")
  tab.click("Plug")
  tab.click(tube("1-2"))
  expect tab.bounding_box(tube("1-2")).x > tab.bounding_box(tube("1-9")).x

  tab.click("Front end")
  expect face(tab, "1-2") == "1-2" and tab.count(css("#map .plug")) == 1
  expect tab.bounding_box(tube("1-2")).x < tab.bounding_box(tube("1-9")).x
}

test "an old plug stays old under the Plug tool, until it's unplugged" {
  tab = open_job(sound_job())
  for tool in ["Record old plug", "Plug"] {
    tab.click(tool)
    tab.click(tube("2-2"))
    expect classes(tab, "2-2") == "tube existing plug"
  }

  tab.click("Unplug")
  tab.click(tube("2-2"))
  expect face(tab, "2-2") == "8"
}

test "a stroke that the browser or a second finger interrupts leaves no paint" {
  set_time_limit(120s)
  tab = ready_to_paint()
  tab.finger_down(tube("1-1"), 10.0, 10.0)
  expect painted_count(tab) == 1
  if each(true, false) {
    tab.cancel_touch()
  } else {
    tab.finger_down(tube("4-9"), 10.0, 10.0, finger: 2)
    tab.finger_up()
    tab.finger_up(finger: 2)
  }

  expect painted_count(tab) == 0 and tab.is_disabled("Undo")
}

test "two tabs keep each other's plugs, and neither can undo the other's" {
  first = open_job(sound_job())
  second = open_tab("/")
  for (tab, number) in [(first, "1-1"), (second, "4-4")] {
    tab.click("Plug")
    tab.click(tube(number))
  }

  expect first.count(css("#map .plug")) == 2 and second.count(css("#map .plug")) == 2
  expect first.is_disabled("Undo")
}

test "a zoomed map is painted under the pointer, and only the Select tool pans it" {
  tab = ready_to_paint()
  tab.click("Zoom in")
  wait(1s)
  before = tab.bounding_box(tube("3-7"))
  tab.drag(tube("3-7"), tube("3-9"))
  expect painted_count(tab) == 3 and face(tab, "3-9") == "20"
  expect tab.bounding_box(tube("3-7")).overlaps(before)

  tab.click("Select")
  tab.drag(tube("3-7"), tube("3-10"))
  expect painted_count(tab) == 3 and not tab.bounding_box(tube("3-7")).overlaps(before)
}

test "a tap selects its tube on a zoomed map" {
  set_time_limit(120s)
  tab = open_job(sound_job())
  tab.click("Zoom in")
  wait(1s)
  tab.tap(tube("3-7"))
  expect tab.texts(css(".inspector h2")) == ["Tube 3-7 in pass 2"]
}
