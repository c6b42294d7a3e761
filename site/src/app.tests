import test_tabs { css, open_tab }
import ./driving { classes, tube }

with test_tabs

test "the first visit shows the sample, from either end" {
  tab = open_tab("/")
  expect tab.is_visible("E-2104 (sample)")
  expect classes(tab, "12-4") == "tube existing plug"
  expect classes(tab, "20-3") == "tube open verdict-uninspected"

  from_front = tab.attribute(tube("12-4"), "transform") else ""
  expect from_front.starts_with("translate(-")
  tab.click("Rear end")
  expect tab.attribute(tube("12-4"), "transform") == from_front.replace("(-", "(")
}
