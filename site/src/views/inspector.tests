import json
import test_tabs { BrowserTab, css, wait }
import ../driving {
  change_setup, classes, face, forecast, forecast_for, is_obstructed, open_job, reading_dates,
  save_from_another_tab, saved_text, toggle_obstructed, tube, type_reading,
}
import ../rules/fixtures {
  four_years_on, id, measure, measured, sampled_job, short_sample_job, sound_job, three_tube_job,
}
import ../rules/job { Job }
import ../rules/wear { Loss }

with test_tabs

test "a selected tube shows its rate, its forecast and its chart" {
  var job = sound_job()
  measure(edit job, [id(3, 4)], 20, 40)
  tab = open_job(job)
  tab.click(tube("3-4"))
  expect tab.texts(css(".inspector header > *")) == ["Tube 3-4 in pass 2", "Won’t last"]
  expect tab.texts(css(".figures dd")) == ["5.0% a year", "60%", "Jan 2029"]

  // The readings are half and three quarters of the way along, and the axis is at 108.
  line = ["x1", "y1", "x2", "y2"].map(name => tab.attribute(css(".projection"), name) else "")
  expect line == ["266", "68", "352", "48"]
  dot = ["cx", "cy"].map(name => tab.attribute(css("[data-inspection=earlier]"), name) else "")
  expect dot == ["180", "88"]
}

test "a typed reading goes to its own tube when another is clicked" {
  tab = open_job(sound_job())
  tab.click("Latest inspection")
  tab.click(tube("1-1"))
  tab.type("Latest loss, %", "55")
  tab.click(tube("1-5"))
  expect (face(tab, "1-1"), face(tab, "1-5")) == ("55", "6")
  expect tab.value("Latest loss, %") == "6"
}

test "a bad reading is refused, and a blank one makes the tube uninspected" {
  tab = open_job(sound_job())
  tab.click(tube("1-1"))
  tab.type("Latest loss, %", "140")
  tab.press("enter")
  expect face(tab, "1-1") == "8"

  tab.type("Latest loss, %", "")
  tab.press("enter")
  expect face(tab, "1-1") == "?" and tab.count(css(".figures")) == 0
  expect tab.has_text(css(".caveat"), "can’t clear it")
}

test "a tube's state can go from any to any other" {
  tab = open_job(sound_job())
  tab.click(tube("1-1"))
  tab.type("State", "Plugged before")
  expect classes(tab, "1-1") == "tube existing plug"
  tab.type("State", "Plug now")
  expect classes(tab, "1-1") == "tube planned plug"
}

test "a typed reading is kept when a finger touches the next tube" {
  set_time_limit(120s)
  tab = open_job(sound_job())
  tab.click("Latest inspection")
  tab.tap(tube("1-1"))
  tab.type("Latest loss, %", "55")
  tab.finger_down(tube("1-5"), 10.0, 10.0)
  wait(100ms)
  tab.finger_up()
  expect (face(tab, "1-1"), face(tab, "1-5")) == ("55", "6")
}

type Press = mouse | finger

test "however the map is pressed, what was typed is either saved or refused aloud" {
  set_time_limit(240s)
  tab = open_job(sound_job())
  tab.click("Latest inspection")
  tab.click("Show tube 1-1")
  (tool, pressed_face) = each(("Select", "6"), ("Paint loss", "20"))
  tab.click(tool)
  (typed, typed_face, is_refused) = each(("55", "55", false), ("", "?", false), ("55.5", "6", true))
  tab.type("Latest loss, %", typed)
  match each(Press.all) {
    :mouse => tab.click(tube("1-5"))
    :finger => {
      tab.finger_down(tube("1-5"), 10.0, 10.0)
      wait(100ms)
      tab.finger_up()
    }
  }

  wait(1s)
  expect (face(tab, "1-1"), face(tab, "1-5")) == (typed_face, pressed_face)
  expect tab.has_text(css("body"), "Latest loss, %: This isn't valid.") == is_refused
  expect tab.texts(css(".inspector h2")) == ["Tube 1-5 in pass 1"]
}

test "the chart carries an old reading on to the shutdown only if that condemns the tube" {
  var job = sound_job()
  measure(edit job, [id(1, 1)], 10, none)
  measure(edit job, [id(1, 2)], 25, none)
  tab = open_job(job)
  for (number, lines) in [("1-1", 0), ("1-2", 1)] {
    tab.click("Show tube {number}")
    expect tab.count(css(".projection")) == lines
  }
}

test "a first reading's verdict, rate and chart follow the choice, until it has an earlier one" {
  tab = open_job(sampled_job())
  type_reading(tab, "3-1", "Latest", "28")
  expect forecast(tab) == "Won’t last | 7.0% a year | 56% | Feb 2030"
  expect tab.attribute(css(".projection"), "y2") == "52"
  expect tab.has_text(css(".caveat"), "taken to be recent")

  change_setup(tab, "First readings", "Since new")
  expect forecast(tab) == "Will last | 2.3% a year | 37% | Jun 2036"
  expect tab.attribute(css(".projection"), "y2") == "71" and face(tab, "3-1") == "37"
  expect tab.has_text(css(".caveat"), "Since new")

  type_reading(tab, "3-1", "Earlier", "0")
  expect forecast(tab) == "Won’t last | 7.0% a year | 56% | Feb 2030"
    and tab.count(css(".caveat")) == 0
  change_setup(tab, "First readings", "Since the earlier inspection")
  expect forecast(tab) == "Won’t last | 7.0% a year | 56% | Feb 2030"
}

test "the tick box marks just its own tube as obstructed, and Undo covers it" {
  tab = open_job(short_sample_job())
  toggle_obstructed(tab, "3-1")
  expect not is_obstructed(tab, "3-2") and is_obstructed(tab, "3-1")
  expect forecast(tab) == "Not inspected"
  tab.click("Undo")
  expect not tab.is_checked("Obstructed") and tab.is_disabled("Undo")
  tab.click("Redo")
  expect tab.is_checked("Obstructed")
}

test "a tube's latest reading has to be cleared before it can be ticked as obstructed" {
  tab = open_job(three_tube_job())
  tab.click("Show tube 1-1")
  expect tab.is_disabled("Obstructed") and tab.is_visible("Clear its latest loss first.")
  type_reading(tab, "1-1", "Latest", "")
  tab.click("Obstructed")
  expect tab.is_checked("Obstructed")
}

test "a tick doesn't erase a reading that another tab has just saved" {
  tab = open_job(three_tube_job())
  tab.click("Show tube 1-3")
  var theirs = three_tube_job()
  theirs.mark([id(1, 3)], :reading(:latest, 80))
  save_from_another_tab(tab, theirs, is_heard: false)
  tab.click("Obstructed")
  expect tab.value("Latest loss, %") == "80" and not tab.is_checked("Obstructed")
}

// Tube 4-4 has a 10% that was kept from 2023, and a latest 33%.
fn kept_reading_job() -> Job {
  var job = four_years_on(measured(short_sample_job(), [id(4, 4)], 10, none))
  job.mark([id(4, 4)], :reading(:latest, 33))
  job
}

fn open_kept_reading() -> BrowserTab {
  tab = open_job(kept_reading_job())
  tab.click("Show tube 4-4")
  expect reading_dates(tab)[0] == "1 Jan 2023"
    and forecast(tab) == "Watch | 2.9% a year | 44% | Nov 2036"
  tab
}

test "a kept reading that's typed again takes the earlier inspection's date" {
  tab = open_kept_reading()
  tab.type("Earlier loss, %", "")
  tab.type("Earlier loss, %", "10")
  tab.press(each("enter", "tab"))
  expect reading_dates(tab)[0] == "1 Jan 2027"
    and forecast(tab) == "Won’t last | 5.8% a year | 56% | Dec 2033"
}

table Typing | text: Str? | loss: Loss? | is_entered: Bool {
  nothing    | none       | none        | false
  refused    | "10.5"     | none        | false
  same       | "10"       | 10          | true
  other      | "11"       | 11          | true
  blank      | ""         | none        | true
}

type Leaving = enter | tab | click_map | tap_map | click_button

test "however a field is left, what was typed counts as painting it would, and nothing else does" {
  set_time_limit(240s)
  tab = open_kept_reading()
  leaving = each(Leaving.all)
  for typing in Typing.all {
    tab.click("Show tube 4-4")
    tab.focus("Earlier loss, %")
    if typing.text is some(text) { tab.type("Earlier loss, %", text) }
    match leaving {
      :enter => tab.press("enter")
      :tab => tab.press("tab")
      :click_map => tab.click(tube("1-1"))
      :tap_map => tab.tap(tube("1-1"))
      :click_button => tab.click("Latest inspection")
    }

    var expected = kept_reading_job()
    if typing.is_entered { expected.mark([id(4, 4)], :reading(:earlier, typing.loss)) }
    expect saved_text(tab) == json.encode(expected)

    // It's one step to undo, and isn't entered again by the next pass through the field.
    if typing.is_entered { tab.click("Undo") }
    tab.click("Show tube 4-4")
    tab.press_in("Earlier loss, %", "tab")
    expect reading_dates(tab)[0] == "1 Jan 2023" and tab.is_disabled("Undo")
    wait(1s)
  }
}

test "a tube says so if it isn't wearing, was never measured, or is out of service" {
  tab = open_job(measured(short_sample_job(), [id(3, 3)], 0, 0))
  expect forecast_for(tab, "3-3") == "Will last | 0.0% a year | 0% | Not in sight"
  tab.click("Show tube 3-2")
  expect tab.texts(css(".caveat")) == ["Never measured, so it can’t be counted as sound."]
  tab.type("State", "Plugged before")
  expect tab.texts(css(".caveat")) == ["This tube is already out of service."]
}
