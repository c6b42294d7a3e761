import json
import test_tabs { BrowserTab, css, wait }
import ./driving {
  face, forecast, open_job, reading_dates, save_from_another_tab, saved_job, saved_text, tube,
}
import ./rules/fixtures { four_years_on, id, measured, short_sample_job, sound_job }
import ./rules/job { Job }
import ./rules/layout { Layout }

with test_tabs

test "a typed reading goes to its own tube when another is clicked" {
  tab = open_job(sound_job())
  tab.click("Latest inspection")
  tab.click(tube("1-1"))
  tab.type("Latest loss, %", "55")
  tab.click(tube("1-5"))
  expect (face(tab, "1-1"), face(tab, "1-5")) == ("55", "6")
  expect tab.value("Latest loss, %") == "6"
}

test "a bad reading is refused, and a blank one makes the tube uninspected" {
  tab = open_job(sound_job())
  tab.click(tube("1-1"))
  tab.type("Latest loss, %", "140")
  tab.press("enter")
  expect face(tab, "1-1") == "8"

  tab.type("Latest loss, %", "")
  tab.press("enter")
  expect face(tab, "1-1") == "?" and tab.count(css(".figures")) == 0
  expect tab.has_text(css(".caveat"), "can’t clear it")
}

// Tube 4-4 has a 10% that was kept from 2023, and a latest 33%.
fn kept_reading_job() -> Job {
  var job = four_years_on(measured(short_sample_job(), [id(4, 4)], 10, none))
  job.mark([id(4, 4)], :reading(:latest, 33))
  job
}

fn open_kept_reading() -> BrowserTab {
  tab = open_job(kept_reading_job())
  tab.click("Show tube 4-4")
  expect reading_dates(tab)[0] == "1 Jan 2023"
    and forecast(tab) == "Watch | 2.9% a year | 44% | Nov 2036"
  tab
}

test "a kept reading that's typed again takes the earlier inspection's date" {
  tab = open_kept_reading()
  tab.type("Earlier loss, %", "")
  tab.type("Earlier loss, %", "10")
  tab.press(each("enter", "tab"))
  expect reading_dates(tab)[0] == "1 Jan 2027"
    and forecast(tab) == "Won’t last | 5.8% a year | 56% | Dec 2033"
}

table Typing | text: Str? | loss: Loss? | is_entered: Bool {
  nothing    | none       | none        | false
  refused    | "10.5"     | none        | false
  same       | "10"       | 10          | true
  other      | "11"       | 11          | true
  blank      | ""         | none        | true
}

type Leaving = enter | tab | click_map | tap_map | click_button

test "however a field is left, what was typed counts as painting it would, and nothing else does" {
  set_time_limit(240s)
  tab = open_kept_reading()
  leaving = each(Leaving.all)
  for typing in Typing.all {
    tab.click("Show tube 4-4")
    tab.focus("Earlier loss, %")
    if typing.text is some(text) { tab.type("Earlier loss, %", text) }
    match leaving {
      :enter => tab.press("enter")
      :tab => tab.press("tab")
      :click_map => tab.click(tube("1-1"))
      :tap_map => tab.tap(tube("1-1"))
      :click_button => tab.click("Latest inspection")
    }

    var expected = kept_reading_job()
    if typing.is_entered { expected.mark([id(4, 4)], :reading(:earlier, typing.loss)) }
    expect saved_text(tab) == json.encode(expected)

    // It's one step to undo, and isn't entered again by the next pass through the field.
    if typing.is_entered { tab.click("Undo") }
    tab.click("Show tube 4-4")
    tab.press_in("Earlier loss, %", "tab")
    expect reading_dates(tab)[0] == "1 Jan 2023" and tab.is_disabled("Undo")
    wait(1s)
  }
}

test "what was typed in a field that another tab took away is never entered" {
  tab = open_kept_reading()
  tab.type("Earlier loss, %", "10")
  save_from_another_tab(tab, kept_reading_job().with_layout(Layout { rows: [5] }))
  save_from_another_tab(tab, kept_reading_job())
  tab.click("Latest inspection")
  expect saved_job(tab) == kept_reading_job()
}
