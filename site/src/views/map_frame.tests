import test_tabs { BrowserTab, css, open_tab, wait }
import ../driving { open_job }
import ../rules/fixtures { sound_job }
import ../rules/layout { Layout }

with test_tabs

fn zoom_in(tab: BrowserTab, times: Int) {
  for _ in 0..times { tab.click("Zoom in") }
  tab.focus(css("#map"))
  wait(1s)
}

fn map_width(tab: BrowserTab) -> F64 { tab.bounding_box(css("#map")).width.round() }

// The selected tube's ring has to be wholly in the frame and the window, and clear of the zoom's
// buttons.
fn press_and_expect_in_view(tab: BrowserTab, key: Str) {
  tab.press(key)
  wait(1s)
  (ring, frame) = (tab.bounding_box(css("#map .selection")), tab.bounding_box(css(".map-frame")))
  expect frame.x <= ring.x and ring.x + ring.width <= frame.x + frame.width
  expect frame.y <= ring.y and ring.y + ring.height <= frame.y + frame.height
  expect ring.y >= 0.0
  expect not tab.bounding_boxes(css(".map-frame button")).any(button => button.overlaps(ring))
}

test "a zoomed map of the sample follows the arrows from either end, and keeps its zoom" {
  set_time_limit(240s)
  tab = open_tab("/")
  (end, onward) = each(("Front end", "right"), ("Rear end", "left"))
  tab.click(end)
  zoom_in(tab, 2)
  width = map_width(tab)
  for _ in 0..2 { press_and_expect_in_view(tab, onward) }
  expect tab.texts(css(".inspector h2")) == ["Tube 1-2 in pass 1"]
  for _ in 2..=27 { press_and_expect_in_view(tab, "down") }
  expect tab.has_text(css(".inspector h2"), "Tube 27-") and map_width(tab) == width
}

test "at any zoom and in any window, each key on the map leaves the selected tube in view" {
  set_time_limit(240s)
  (width, height, zooms) = each((1900, 700, 1), (1900, 700, 3), (800, 1300, 2), (390, 800, 3))
  tab = open_job(sound_job().with_layout(Layout { rows: List.filled(5, 5) }))
  tab.resize(width, height)
  tab.click("Show tube 1-1")
  zoom_in(tab, zooms)
  zoomed_width = map_width(tab)

  // The zoom has left the tube behind, and neither of the first two keys selects another.
  press_and_expect_in_view(tab, if zooms == 2 { "space" } else { "up" })
  for key in ["down", "right", "e", "up", "right"] {
    for _ in 0..(if key == "e" { 1 } else { 4 }) { press_and_expect_in_view(tab, key) }
  }

  tab.scroll_by(css("html"), 0.0, 600.0)
  press_and_expect_in_view(tab, "down")
  expect map_width(tab) == zoomed_width
}
