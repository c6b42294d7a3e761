import test_tabs { css, wait }
import ../driving { classes, face, open_job, tube }
import ../rules/fixtures { id, measure, sound_job }

with test_tabs

test "a selected tube shows its rate, its forecast and its chart" {
  var job = sound_job()
  measure(edit job, [id(3, 4)], 20, 40)
  tab = open_job(job)
  tab.click(tube("3-4"))
  expect tab.texts(css(".inspector header > *")) == ["Tube 3-4 in pass 2", "Won’t last"]
  expect tab.texts(css(".figures dd")) == ["5.0% a year", "60%", "Jan 2029"]

  // The readings are half and three quarters of the way along, and the axis is at 108.
  line = ["x1", "y1", "x2", "y2"].map(name => tab.attribute(css(".projection"), name) else "")
  expect line == ["266", "68", "352", "48"]
  dot = ["cx", "cy"].map(name => tab.attribute(css("[data-inspection=earlier]"), name) else "")
  expect dot == ["180", "88"]
}

test "a typed reading goes to its own tube when another is clicked" {
  tab = open_job(sound_job())
  tab.click("Latest inspection")
  tab.click(tube("1-1"))
  tab.type("Latest loss, %", "55")
  tab.click(tube("1-5"))
  expect (face(tab, "1-1"), face(tab, "1-5")) == ("55", "6")
  expect tab.value("Latest loss, %") == "6"
}

test "a bad reading is refused, and a blank one makes the tube uninspected" {
  tab = open_job(sound_job())
  tab.click(tube("1-1"))
  tab.type("Latest loss, %", "140")
  tab.press("enter")
  expect face(tab, "1-1") == "8"

  tab.type("Latest loss, %", "")
  tab.press("enter")
  expect face(tab, "1-1") == "?" and tab.count(css(".figures")) == 0
  expect tab.has_text(css(".caveat"), "can’t clear it")
}

test "a tube's state can go from any to any other" {
  tab = open_job(sound_job())
  tab.click(tube("1-1"))
  tab.type("State", "Plugged before")
  expect classes(tab, "1-1") == "tube existing plug"
  tab.type("State", "Plug now")
  expect classes(tab, "1-1") == "tube planned plug"
}

test "a typed reading is kept when a finger touches the next tube" {
  set_time_limit(120s)
  tab = open_job(sound_job())
  tab.click("Latest inspection")
  tab.tap(tube("1-1"))
  tab.type("Latest loss, %", "55")
  tab.finger_down(tube("1-5"), 10.0, 10.0)
  wait(100ms)
  tab.finger_up()
  expect (face(tab, "1-1"), face(tab, "1-5")) == ("55", "6")
}

type Press = mouse | finger

test "however the map is pressed, what was typed is either saved or refused aloud" {
  set_time_limit(240s)
  tab = open_job(sound_job())
  tab.click("Latest inspection")
  tab.click("Show tube 1-1")
  (tool, pressed_face) = each(("Select", "6"), ("Paint loss", "20"))
  tab.click(tool)
  (typed, typed_face, is_refused) = each(("55", "55", false), ("", "?", false), ("55.5", "6", true))
  tab.type("Latest loss, %", typed)
  match each(Press.all) {
    :mouse => tab.click(tube("1-5"))
    :finger => {
      tab.finger_down(tube("1-5"), 10.0, 10.0)
      wait(100ms)
      tab.finger_up()
    }
  }

  wait(1s)
  expect (face(tab, "1-1"), face(tab, "1-5")) == (typed_face, pressed_face)
  expect tab.has_text(css("body"), "Latest loss, %: This isn't valid.") == is_refused
  expect tab.texts(css(".inspector h2")) == ["Tube 1-5 in pass 1"]
}

test "the chart carries an old reading on to the shutdown only if that condemns the tube" {
  var job = sound_job()
  measure(edit job, [id(1, 1)], 10, none)
  measure(edit job, [id(1, 2)], 25, none)
  tab = open_job(job)
  for (number, lines) in [("1-1", 0), ("1-2", 1)] {
    tab.click("Show tube {number}")
    expect tab.count(css(".projection")) == lines
  }
}
