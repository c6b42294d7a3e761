import test_tabs { css }
import ../driving {
  change_setup, classes, face, forecast, forecast_for, is_obstructed, open_job,
  save_from_another_tab, toggle_obstructed, tube, type_reading,
}
import ../rules/fixtures {
  id, measure, measured, sampled_job, short_sample_job, sound_job, three_tube_job,
}

with test_tabs

test "a selected tube shows its rate, its forecast and its chart" {
  var job = sound_job()
  measure(edit job, [id(3, 4)], 20, 40)
  tab = open_job(job)
  tab.click(tube("3-4"))
  expect tab.texts(css(".inspector header > *")) == ["Tube 3-4 in pass 2", "Won’t last"]
  expect tab.texts(css(".figures dd")) == ["5.0% a year", "60%", "Jan 2029"]

  // The readings are half and three quarters of the way along, and the axis is at 108.
  line = ["x1", "y1", "x2", "y2"].map(name => tab.attribute(css(".projection"), name) else "")
  expect line == ["266", "68", "352", "48"]
  dot = ["cx", "cy"].map(name => tab.attribute(css("[data-inspection=earlier]"), name) else "")
  expect dot == ["180", "88"]
}

test "a tube's state can go from any to any other" {
  tab = open_job(sound_job())
  tab.click(tube("1-1"))
  tab.type("State", "Plugged before")
  expect classes(tab, "1-1") == "tube existing plug"
  tab.type("State", "Plug now")
  expect classes(tab, "1-1") == "tube planned plug"
}

test "the chart carries an old reading on to the shutdown only if that condemns the tube" {
  var job = sound_job()
  measure(edit job, [id(1, 1)], 10, none)
  measure(edit job, [id(1, 2)], 25, none)
  tab = open_job(job)
  for (number, lines) in [("1-1", 0), ("1-2", 1)] {
    tab.click("Show tube {number}")
    expect tab.count(css(".projection")) == lines
  }
}

test "a first reading's verdict, rate and chart follow the choice, until it has an earlier one" {
  tab = open_job(sampled_job())
  type_reading(tab, "3-1", "Latest", "28")
  expect forecast(tab) == "Won’t last | 7.0% a year | 56% | Feb 2030"
  expect tab.attribute(css(".projection"), "y2") == "52"
  expect tab.has_text(css(".caveat"), "taken to be recent")

  change_setup(tab, "First readings", "Since new")
  expect forecast(tab) == "Will last | 2.3% a year | 37% | Jun 2036"
  expect tab.attribute(css(".projection"), "y2") == "71" and face(tab, "3-1") == "37"
  expect tab.has_text(css(".caveat"), "Since new")

  type_reading(tab, "3-1", "Earlier", "0")
  expect forecast(tab) == "Won’t last | 7.0% a year | 56% | Feb 2030"
    and tab.count(css(".caveat")) == 0
  change_setup(tab, "First readings", "Since the earlier inspection")
  expect forecast(tab) == "Won’t last | 7.0% a year | 56% | Feb 2030"
}

test "the tick box marks just its own tube as obstructed, and Undo covers it" {
  tab = open_job(short_sample_job())
  toggle_obstructed(tab, "3-1")
  expect not is_obstructed(tab, "3-2") and is_obstructed(tab, "3-1")
  expect forecast(tab) == "Not inspected"
  tab.click("Undo")
  expect not tab.is_checked("Obstructed") and tab.is_disabled("Undo")
  tab.click("Redo")
  expect tab.is_checked("Obstructed")
}

test "a tube's latest reading has to be cleared before it can be ticked as obstructed" {
  tab = open_job(three_tube_job())
  tab.click("Show tube 1-1")
  expect tab.is_disabled("Obstructed") and tab.is_visible("Clear its latest loss first.")
  type_reading(tab, "1-1", "Latest", "")
  tab.click("Obstructed")
  expect tab.is_checked("Obstructed")
}

test "a tick doesn't erase a reading that another tab has just saved" {
  tab = open_job(three_tube_job())
  tab.click("Show tube 1-3")
  var theirs = three_tube_job()
  theirs.mark([id(1, 3)], :reading(:latest, 80))
  save_from_another_tab(tab, theirs, is_heard: false)
  tab.click("Obstructed")
  expect tab.value("Latest loss, %") == "80" and not tab.is_checked("Obstructed")
}

test "a tube says so if it isn't wearing, was never measured, or is out of service" {
  tab = open_job(measured(short_sample_job(), [id(3, 3)], 0, 0))
  expect forecast_for(tab, "3-3") == "Will last | 0.0% a year | 0% | Not in sight"
  tab.click("Show tube 3-2")
  expect tab.texts(css(".caveat")) == ["Never measured, so it can’t be counted as sound."]
  tab.type("State", "Plugged before")
  expect tab.texts(css(".caveat")) == ["This tube is already out of service."]
}
