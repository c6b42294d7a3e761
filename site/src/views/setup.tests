import test_tabs { css }
import ../driving { change_setup, concerns, face, open_job, pick }
import ../rules/fixtures { id, measure, sound_job }
import ../rules/job { Job, Limits }
import ../rules/layout { Layout }

with test_tabs

test "saving the setup untouched changes nothing" {
  // A field that the form forgot would fall back to its default, so this job has none of those.
  unusual = Job {
    ..sound_job(),
    service: "Reboiler",
    layout: Layout {
      rows: [10, 10, 15, 15],
      partitions: [1, 3],
      is_split: true,
      first_pass: :bottom_right,
    },
    limits: Limits { wall_loss: 41, per_pass: 7.5, bundle: 6.5, velocity: 1.85, least_probed: 35 },
    first_readings: :since_new,
  }

  tab = open_job(each(sound_job(), unusual))
  tab.click("Setup")
  tab.click("Save")
  expect tab.count(css("dialog")) == 0 and tab.is_disabled("Undo")
}

test "new dates and limits judge the same readings again, unless they're canceled" {
  var job = sound_job()
  measure(edit job, [id(1, 1)], 10, 30)
  job.mark([id(2, 1), id(2, 2)], :plug(:planned))
  tab = open_job(job)
  for button in ["Cancel", "Save"] {
    expect concerns(tab) == ["1 open tube won’t last to the next shutdown."]
    tab.click("Setup")
    tab.type("Next shutdown on", "2029-01-01")
    tab.type("Plugged in a pass, %", "9.9")
    tab.type("Velocity, m/s", "1.7")
    tab.click(button)
  }

  expect face(tab, "1-1") == "40"
  expect concerns(tab)
    == ["Pass 1 is 1 plug over its limit.", "Pass 1 runs faster than the velocity limit."]
}

test "mistakes are explained, and nothing is saved" {
  (field, typed, message) = each(
    ("Tag", " ", "Enter the exchanger’s tag."),
    ("Latest inspection on", "2023-01-01", "Each date has to come after the one before it."),
    ("Tubes in each row", "4 5 /", "Each / needs a row on both sides."),
    ("Tube bore, mm", "", "Enter the tube bore."),
  )
  tab = open_job(sound_job())
  change_setup(tab, field, typed)
  expect tab.texts(css("dialog [role=alert]")) == [message]
  tab.click("Cancel")
  expect tab.is_disabled("Undo")
}

test "a smaller layout warns of the readings that it drops, and Undo brings them back" {
  tab = open_job(sound_job())
  tab.click("Setup")
  tab.type("Tubes in each row", "11 10 / 15")
  expect tab.is_visible("36 tubes in 2 passes")
  expect tab.has_text(css("dialog"), "Those of 15 tubes will be dropped.")
  tab.click("Save")
  expect (face(tab, "1-10"), face(tab, "1-11")) == ("8", "?")
  tab.click("Undo")
  expect face(tab, "4-15") == "8"
}

test "a new exchanger starts with every tube uninspected" {
  tab = open_job(sound_job())
  pick(tab, "New exchanger…")
  for (field, typed) in [
    ("Tag", "E-7"), ("Tube-side flow, m³/h", "10"), ("Tube bore, mm", "20"),
    ("Arrangement", "6 passes"), ("Bundle size", "10"),
    ("Tubes new on", "2010-01-01"), ("Earlier inspection on", "2020-01-01"),
    ("Latest inspection on", "2025-01-01"), ("Next shutdown on", "2030-01-01"),
  ] {
    tab.type(field, typed)
  }

  tab.click("Save")
  expect tab.is_visible("E-7") and tab.count(css("#map .pass-label")) == 6
  tubes = tab.count(css("#map .tube"))
  expect concerns(tab)
    == ["{tubes} open tubes missed the latest inspection, and can’t be counted as sound."]
}
