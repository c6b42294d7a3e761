import test_tabs { css, open_tab, wait }
import ./driving { changes_since, face, import_lines, open_job, saved_job, tube }
import ./rules/fixtures { short_sample_job, sound_job }

with test_tabs

test "a tap selects its tube on a zoomed map" {
  set_time_limit(120s)
  tab = open_job(sound_job())
  tab.click("Zoom in")
  wait(1s)
  tab.tap(tube("3-7"))
  expect tab.texts(css(".inspector h2")) == ["Tube 3-7 in pass 2"]
}

test "a typed reading is kept when a finger touches the next tube" {
  set_time_limit(120s)
  tab = open_job(sound_job())
  tab.click("Latest inspection")
  tab.tap(tube("1-1"))
  tab.type("Latest loss, %", "55")
  tab.finger_down(tube("1-5"), 10.0, 10.0)
  wait(100ms)
  tab.finger_up()
  expect (face(tab, "1-1"), face(tab, "1-5")) == ("55", "6")
}

type Pointer = mouse | finger

test "however the map is pressed, what was typed is either saved or refused aloud" {
  set_time_limit(240s)
  tab = open_job(sound_job())
  tab.click("Latest inspection")
  tab.click("Show tube 1-1")
  (tool, pressed_face) = each(("Select", "6"), ("Paint loss", "20"))
  tab.click(tool)
  (typed, typed_face, is_refused) = each(("55", "55", false), ("", "?", false), ("55.5", "6", true))
  tab.type("Latest loss, %", typed)
  match each(Pointer.all) {
    :mouse => tab.click(tube("1-5"))
    :finger => {
      tab.finger_down(tube("1-5"), 10.0, 10.0)
      wait(100ms)
      tab.finger_up()
    }
  }

  wait(1s)
  expect (face(tab, "1-1"), face(tab, "1-5")) == (typed_face, pressed_face)
  expect tab.has_text(css("body"), "Latest loss, %: This isn't valid.") == is_refused
  expect tab.texts(css(".inspector h2")) == ["Tube 1-5 in pass 1"]
}

test "a click just after typing a reading goes to the tube that was under the pointer" {
  set_time_limit(120s)
  tab = open_tab("/")
  tab.resize(1366, 768)
  import_lines(tab, "6,10,OBS")
  before = saved_job(tab)
  tab.click(tube("6-10"))
  (in_hand, clicked, changes) =
    each(("Paint loss", "22-2", "6-10 4% open, 22-2 20% open"), ("Select", "27-3", "6-10 4% open"))
  tab.click(in_hand)
  tab.type("Latest loss, %", "4")
  tab.hover(tube(clicked))
  tab.pointer_down()
  tab.pointer_up()
  expect changes_since(tab, before).join(", ") == changes
  expect tab.has_text(css(".inspector h2"), "Tube {clicked} in")
}

test "the right button does nothing, and a stroke ends when it's let go off the map" {
  set_time_limit(120s)
  job = short_sample_job()
  tab = open_job(job)
  tab.click("Plugging plan")
  tab.click("Plug")
  tab.right_click(tube("2-2"))
  expect changes_since(tab, job) == [] and tab.count(css("#map .selection")) == 0

  (from, sidebar) = (tab.bounding_box(tube("1-4")), tab.bounding_box(css(".sidebar")))
  tab.hover(tube("1-4"))
  tab.pointer_down()
  tab.hover(tube("1-5"))
  tab.point_at(css(".sidebar"), sidebar.width / 2.0, from.y + from.height / 2.0 - sidebar.y)
  tab.pointer_up()
  tab.hover(tube("3-3"))
  expect changes_since(tab, job) == ["1-4 — planned", "1-5 6% planned"]
  expect tab.count(css("#map .plug")) == 2

  tab.click("Undo")
  expect changes_since(tab, job) == [] and tab.is_disabled("Undo")
}
