import test_tabs { BrowserTab, css, open_tab, wait }
import ./driving { changes_since, classes, face, open_job, tube }
import ./rules/fixtures { blank_job, sound_job }
import ./rules/round_layout { round_layout }

with test_tabs

fn ready_to_paint() -> BrowserTab {
  tab = open_job(blank_job())
  tab.click("Latest inspection")
  tab.click("Paint loss")
  tab
}

fn painted_count(tab: BrowserTab) -> Int { tab.count(css("#map .tube:not(.verdict-uninspected)")) }

test "a drag paints every tube on its way, for one inspection, as one step" {
  tab = ready_to_paint()
  tab.type("Loss to paint, %", "35")
  tab.drag(tube("3-2"), tube("3-9"))
  expect painted_count(tab) == 8 and face(tab, "3-5") == "35"

  tab.click("Earlier inspection")
  expect painted_count(tab) == 0
  tab.click("Latest inspection")
  tab.click("Undo")
  expect painted_count(tab) == 0 and tab.is_disabled("Undo")
}

test "erasing makes a tube uninspected again, and not zero" {
  tab = ready_to_paint()
  tab.click("Paint 0%")
  tab.click("Brush of 7")
  tab.click(tube("3-8"))
  expect painted_count(tab) == 7 and face(tab, "3-8") == "0"

  tab.click("Erase reading")
  tab.click("Brush of 1")
  tab.click(tube("3-8"))
  expect painted_count(tab) == 6 and face(tab, "3-8") == "?"
}

test "nothing is painted while the loss isn't a valid number" {
  tab = ready_to_paint()
  tab.type("Loss to paint, %", each("", "120"))
  tab.click(tube("1-1"))
  expect painted_count(tab) == 0 and tab.is_visible("Enter 0 to 100 to paint.")
  expect tab.value("Loss to paint, %") != "20"
}

test "a plug that's placed from the rear is on the same tube from the front" {
  tab = open_job(sound_job())
  tab.click("Rear end")
  tab.click("Plug")
  tab.click(tube("1-2"))
  expect tab.bounding_box(tube("1-2")).x > tab.bounding_box(tube("1-9")).x

  tab.click("Front end")
  expect face(tab, "1-2") == "1-2" and tab.count(css("#map .plug")) == 1
  expect tab.bounding_box(tube("1-2")).x < tab.bounding_box(tube("1-9")).x
}

test "an old plug stays old under the Plug tool, until it's unplugged" {
  tab = open_job(sound_job())
  for tool in ["Record old plug", "Plug"] {
    tab.click(tool)
    tab.click(tube("2-2"))
    expect classes(tab, "2-2") == "tube existing plug"
  }

  tab.click("Unplug")
  tab.click(tube("2-2"))
  expect face(tab, "2-2") == "8"
}

test "a stroke that the browser or a second finger interrupts leaves no paint" {
  set_time_limit(120s)
  tab = ready_to_paint()
  tab.finger_down(tube("1-1"), 10.0, 10.0)
  expect painted_count(tab) == 1
  if each(true, false) {
    tab.cancel_touch()
  } else {
    tab.finger_down(tube("4-9"), 10.0, 10.0, finger: 2)
    tab.finger_up()
    tab.finger_up(finger: 2)
  }

  expect painted_count(tab) == 0 and tab.is_disabled("Undo")
}

test "two tabs keep each other's plugs, and neither can undo the other's" {
  first = open_job(sound_job())
  second = open_tab("/")
  for (tab, number) in [(first, "1-1"), (second, "4-4")] {
    tab.click("Plug")
    tab.click(tube(number))
  }

  expect first.count(css("#map .plug")) == 2 and second.count(css("#map .plug")) == 2
  expect first.is_disabled("Undo")
}

test "a zoomed map is painted under the pointer, and only the Select tool pans it" {
  tab = ready_to_paint()
  tab.click("Zoom in")
  wait(1s)
  before = tab.bounding_box(tube("3-7"))
  tab.drag(tube("3-7"), tube("3-9"))
  expect painted_count(tab) == 3 and face(tab, "3-9") == "20"
  expect tab.bounding_box(tube("3-7")).overlaps(before)

  tab.click("Select")
  tab.drag(tube("3-7"), tube("3-10"))
  expect painted_count(tab) == 3 and not tab.bounding_box(tube("3-7")).overlaps(before)
}

test "a level stroke stays in its row, though it makes the first cluster" {
  set_time_limit(120s)
  job = blank_job().with_layout(round_layout(20, :two_stacked))
  tab = open_job(job)
  tab.resize(1366, 768)
  tab.click("Plugging plan")
  tab.click("Record old plug")

  // These are measured from the stage, which stays still whatever the map does.
  stage = tab.bounding_box(css(".stage"))
  (from, to) = (tab.bounding_box(tube("22-1")), tab.bounding_box(tube("22-6")))
  tab.hover(tube("22-1"))
  tab.pointer_down()
  for step in 1..=10 {
    x = from.x + from.width / 2.0 + (to.x - from.x) * F64(step) / 10.0
    tab.point_at(css(".stage"), x - stage.x, from.y + from.height / 2.0 - stage.y)
  }

  tab.pointer_up()
  expect changes_since(tab, job) == [1, 2, 3, 4, 5, 6].map(number => "22-{number} — existing")
}

test "recording old plugs over planned ones takes those off the plugging list" {
  set_time_limit(120s)
  tab = open_tab("/")
  for label in ["Plugging plan", "Record old plug", "Brush of 7"] { tab.click(label) }
  tab.click(tube("3-3"))
  tab.click("List and maps")
  expect tab.is_visible("Plug 0 tubes at both ends: 0 plugs")
  expect tab.texts(css(".numbers"))[0]
    == "Plugged before (10): 2-1, 2-2, 3-2, 3-3, 3-4, 4-4, 4-5, 12-4, 19-17, 27-6"
}
