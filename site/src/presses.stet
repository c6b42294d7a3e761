// Follows a press on the map, from the window down to the tube.
//
// The window hears each event before the page does. There double_press.stet can drop the rest of a
// double click or tap, and the map then never hears it.
//
// A mouse's press goes in this order:
// 1. pointerdown: A reading that's being typed is entered, and the press waits.
// 2. mousedown: Unless that's dropped, the tube is selected, and any stroke begins.
// 3. pointermove and pointerup: The stroke goes on, and is saved.
//
// A finger's goes in this order, and a pen counts as a finger:
// 1. pointerdown: A reading that was typed again is entered. Unless the event is dropped, any
//    stroke begins, and the press waits.
// 2. pointermove and pointerup: The stroke goes on, and is saved.
// 3. mousedown, after a tap alone: The field loses the focus, and a changed reading is entered.
// 4. mouseup: The tube is selected.
import browser
import ./double_press
import ./painting
import ./rules/layout { Point }
import ./rules/picking { tube_at }
import ./typing
import ./viewpoint
import ./workspace

// A mouse waits for `mousedown`, since only that says if it's the rest of a double click. A finger
// waits for `mouseup`, since to select another tube sooner would take away a field that still has
// the focus, with a reading that isn't yet saved.
type Press = mouse(pointer: Int) | finger(at: Point)

var waiting: Press? = none

// These are the page's only listeners on the window.
pub fn listen() {
  window.on_pointerdown(pointer_down_anywhere, capture: true)
  window.on_mousedown(double_press.hear_mouse_down, capture: true)
  window.on_mouseup(double_press.drop_if_stray, capture: true)
  window.on_click(double_press.hear_click, capture: true)
  window.on_dblclick(double_press.drop_if_stray, capture: true)
}

fn pointer_down_anywhere(event: browser.PointerEvent) {
  double_press.hear_pointer_down(event)

  // A press on the map can take the field away before it has lost the focus.
  if event.target?.as<HTMLInputElement>() is none { typing.finish() }
}

// The map calls the rest. Its points are as seen from the front.
pub fn pointer_down(event: PointerEvent, point: Point) {
  // A mouse is still waiting if its `mousedown` was dropped, and another button's mustn't count.
  if @waiting is some(:mouse(_)) { @waiting = none }
  if event.button != 0 { return }

  // The frame round the map would take a stroke for a pan.
  if painting.tool != :select { event.stop_propagation() }
  if event.touch or event.pen {
    @waiting = :finger(point)
    painting.press(event.id, point)
  } else {
    @waiting = :mouse(event.id)
  }
}

pub fn mouse_down(point: Point) {
  some(:mouse(pointer)) = @waiting else return
  @waiting = none
  select_at(point)
  painting.press(pointer, point)
}

pub fn mouse_up() {
  some(:finger(point)) = @waiting else return
  @waiting = none
  select_at(point)
}

fn select_at(point: Point) {
  if tube_at(workspace.tubes, point) is some(tube) { viewpoint.select(tube.id) }
}
