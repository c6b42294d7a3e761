// Keeps the rest of a double click or tap from acting on whatever the first half uncovered.
// presses.stet passes on each event before the page's own handlers hear it.
import browser

// A browser counts a mouse's clicks, but gives no count as a finger or a pen comes down. So that's
// taken as a repeat if it's this soon after a tap, and this near it.
const repeat_time = 500ms
const repeat_pixels = 40.0

type Place = dialog_button | map | elsewhere

var first_place = Place.elsewhere
var recent_tap: (F64, F64)? = none
var is_mouse = true
var is_dropping = false

pub fn hear_pointer_down(event: browser.PointerEvent) {
  @is_mouse = event.pointer_type == "mouse"
  if @is_mouse { return }
  is_repeat =
    @recent_tap is some((x, y)) and (event.client_x - x).hypot(event.client_y - y) < repeat_pixels
  begin_press(event, is_repeat)
}

pub fn hear_mouse_down(event: MouseEvent) {
  if @is_mouse { begin_press(event, event.detail > 1) } else { drop_if_stray(event) }
}

pub fn hear_click(event: MouseEvent) {
  // A click that a key made has no count.
  if event.detail == 0 { return }
  drop_if_stray(event)
  if not @is_mouse and not @is_dropping { remember_tap(event.client_x, event.client_y) }
}

// The time starts once the page has drawn, since a second tap waits while the first one's work is
// done.
action remember_tap(x: F64, y: F64) {
  restart if running

  @recent_tap = (x, y)
  _ = await Window.next_frame()
  await sleep(repeat_time)
  @recent_tap = none
}

table is_stray(first: Place, repeat: Place) -> Bool {
  :dialog_button | _    => true
  :elsewhere     | :map => true
  _              | _    => false
}

fn begin_press(event: MouseEvent, is_repeat: Bool) {
  if not is_repeat { @first_place = place_of(event) }
  @is_dropping = is_repeat and is_stray(@first_place, place_of(event))
  drop_if_stray(event)
}

pub fn drop_if_stray(event: MouseEvent) {
  if not @is_dropping { return }
  event.prevent_default()
  event.stop_propagation()
}

fn place_of(event: MouseEvent) -> Place {
  element = event.target?.as<Element>() else return :elsewhere
  if element.closest("dialog button") is not none { return :dialog_button }
  if element.closest("#map-frame") is not none { :map } else { :elsewhere }
}
