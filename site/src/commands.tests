import test_tabs { css }
import ./driving { face, open_job, tube }
import ./rules/fixtures { sound_job }

with test_tabs

test "the arrows follow the screen from either end, and Space plugs" {
  tab = open_job(sound_job())
  tab.click("Plug")
  tab.focus(css("#map"))
  for key in ["right", "left", "up", "right", "right", "down", "up", "space"] { tab.press(key) }
  expect face(tab, "1-3") == "1-3"

  for key in ["e", "right", "space"] { tab.press(key) }
  expect face(tab, "1-2") == "1-2" and tab.count(css("#map .plug")) == 2
  tab.press("ctrl+z")
  expect face(tab, "1-2") == "8"
}

test "Escape or turning the bundle round drops a stroke that's under way" {
  tab = open_job(sound_job())
  tab.click("Plug")
  tab.hover(tube("2-2"))
  tab.pointer_down()
  expect tab.count(css("#map .plug")) == 1
  tab.press(each("escape", "e"))
  tab.hover(tube("2-6"))
  tab.pointer_up()
  expect tab.count(css("#map .plug")) == 0
}

test "the keys are listed" {
  tab = open_job(sound_job())
  tab.press("?")
  expect tab.is_visible("Look from the other end")
}
