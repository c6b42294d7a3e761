import test_tabs { BoundingBox, BrowserTab, css, open_tab, wait }
import ./driving {
  begin_import, changes_since, face, import_lines, open_job, pick, save_from_another_tab, saved_job,
  saved_text, tube,
}
import ./rules/fixtures { blank_job, measure }
import ./rules/job { Job }
import ./rules/layout { Layout }

with test_tabs

// One tube is uninspected, so the sample can be accepted.
fn acceptable_job() -> Job {
  var job = blank_job().with_layout(Layout { rows: List.filled(9, 9) })
  job.limits.least_probed = 30
  measure(edit job, job.layout.ids()[1..], 4, 6)
  job
}

table Button    | label: Str {
  import_lines  | "Import"
  import_to_ask | "Import"
  keep          | "Keep the deeper readings"
  overwrite     | "Replace them"
  cancel        | "Cancel"
  save_setup    | "Save"
  accept        | "Accept"
  replace_job   | "Replace"
  close_help    | "Close"
  menu_item     | "Save job to a file"
}

fn bring_up(tab: BrowserTab, button: Button) {
  match button {
    :import_lines => begin_import(tab, "1,2,7")
    :import_to_ask => begin_import(tab, "1,2,5")
    :keep | :overwrite | :cancel => import_lines(tab, "1,2,5")
    :save_setup => tab.click("Setup")
    :accept => {
      tab.click("Accept the sample")
      tab.type("Accepted by", "Ann")
    }
    :replace_job => pick(tab, "Open the sample")
    :close_help => tab.click("Keys")
    :menu_item => tab.click("File")
  }
}

// A finger seldom comes down on the very same point twice.
fn tap_beside(tab: BrowserTab, box: BoundingBox) {
  tab.finger_down(css("html"), box.x + box.width / 2.0 + 5.0, box.y + box.height / 2.0)
  tab.finger_up()
}

type Press = click | double_click | double_tap

// The focus shows up a press on the map that fell between two tubes.
data Outcome { saved: Text, screen: Text, map: BoundingBox, is_map_focused: Bool }

// The map is zoomed in, so that it's behind the button.
fn outcome(tab: BrowserTab, tool: Str, button: Button, press: Press) -> Outcome {
  save_from_another_tab(tab, acceptable_job())
  tab.reload()
  for label in ["Zoom in", "Zoom in", "Latest inspection", tool] { tab.click(label) }
  bring_up(tab, button)
  wait(1s)
  match press {
    :click => tab.click(button.label)
    :double_click => tab.double_click(button.label)
    :double_tap => {
      at = tab.bounding_box(button.label)
      tab.tap(button.label)
      wait(100ms)
      tap_beside(tab, at)
    }
  }

  wait(1s)
  Outcome {
    saved: saved_text(tab),
    screen: tab.screen(),
    map: tab.bounding_box(css("#map")),
    is_map_focused: tab.is_focused(css("#map")),
  }
}

fn expect_as_one_click(tool: Str, button: Button, press: Press) {
  tab = open_job(acceptable_job())
  tab.resize(1050, 900)
  expect outcome(tab, tool, button, press) == outcome(tab, tool, button, :click)
}

test "a double click on any dialog's button, or a menu's, does just what one click does" {
  set_time_limit(240s)
  expect_as_one_click("Paint loss", each(Button.all), :double_click)
}

test "nor does it select a tube or zoom the map, and a double tap is the same" {
  set_time_limit(240s)
  (tool, press) =
    each(("Select", Press.double_click), ("Select", :double_tap), ("Paint loss", :double_tap))
  expect_as_one_click(tool, :import_lines, press)
}

test "a separate click or tap in the same place marks, and so does a double click on the map" {
  set_time_limit(120s)
  tab = open_job(acceptable_job())
  tab.resize(1050, 900)
  for label in ["Zoom in", "Zoom in", "Latest inspection", "Paint loss"] { tab.click(label) }
  bring_up(tab, :import_lines)
  at = tab.bounding_box("Import")
  match each(Press.all) {
    :click => {
      tab.double_click("Import")
      tab.point_at(css("html"), at.x + at.width / 2.0, at.y + at.height / 2.0)
      tab.pointer_down()
      tab.pointer_up()
    }
    :double_tap => {
      tab.tap("Import")
      wait(1s)
      tap_beside(tab, at)
    }
    :double_click => {
      tab.click("Import")
      tab.double_click(tube("5-5"))
    }
  }

  expect tab.count(css("#map .tube text", text: "20")) == 1 and face(tab, "1-2") == "7"
}

test "a double click on a dialog's button doesn't paint the tube behind it" {
  set_time_limit(120s)
  (width, height, worn, line, button, changes) = each(
    (1366, 768, "18,21,60", "18,21,5", "Keep the deeper readings", ""),
    (1920, 1080, "22,19,60", "6,10,5", "Import", "6-10 5% open"),
  )
  tab = open_tab("/")
  tab.resize(width, height)
  import_lines(tab, worn)
  before = saved_job(tab)
  tab.click("Paint loss")
  begin_import(tab, line)
  if button != "Import" { tab.click("Import") }
  tab.double_click(button)
  expect changes_since(tab, before).join(", ") == changes

  tab.click(tube("18-21"))
  expect face(tab, "18-21") == "20"
}

test "the right button doesn't finish the press that a double click left on the map" {
  set_time_limit(120s)
  tab = open_job(acceptable_job())
  tab.resize(1050, 900)
  for label in ["Zoom in", "Zoom in", "Latest inspection", "Paint loss"] { tab.click(label) }
  bring_up(tab, :import_lines)
  tab.double_click("Import")
  wait(1s)
  tab.right_click(tube("5-5"))
  expect changes_since(tab, acceptable_job()) == ["1-2 7% open"] and face(tab, "5-5") == "6"
}
