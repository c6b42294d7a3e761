// The tool in hand, and the stroke that it's making.
import ./rules/job { Mark }
import ./rules/layout { Point }
import ./rules/picking { Brush, tubes_along }
import ./rules/wear { Loss }
import ./viewpoint
import ./workspace

pub table Tool | label: Str {
  select       | "Select"
  paint        | "Paint loss"
  erase        | "Erase reading"
  plug         | "Plug"
  old_plug     | "Record old plug"
  unplug       | "Unplug"
}

var chosen_tool = Tool.select
pub var brush = Brush.single

// This is none while its field holds no valid number, and then nothing is painted.
pub var loss: Loss? = 20

data Drag { pointer: Int, last: Point }

var drag: Drag? = none

pub live tools: List<Tool> = if viewpoint.lens is :measured(_) {
  [:select, :paint, :erase]
} else {
  [:select, :plug, :old_plug, :unplug]
}

pub live tool: Tool = if @tools.has(@chosen_tool) { @chosen_tool } else { :select }

pub live mark: Mark? = match (@tool, viewpoint.lens) {
  (:paint, :measured(inspection)) if @loss is not none => :reading(inspection, @loss)
  (:erase, :measured(inspection)) => :reading(inspection, none)
  (:plug, _) => :plug(:planned)
  (:old_plug, _) => :plug(:existing)
  (:unplug, _) => :plug(:open)
  else => none
}

pub fn choose_tool(next: Tool) { @chosen_tool = next }
pub fn choose_brush(next: Brush) { @brush = next }
pub fn choose_loss(next: Loss?) { @loss = next }

pub fn press(pointer: Int, point: Point) {
  // A second finger means a pinch or a resting hand, and not paint.
  if @drag is some(drag) and drag.pointer != pointer { return cancel() }

  workspace.begin_stroke(@mark else return)
  @drag = Drag { pointer, last: point }
  move(pointer, point)
}

pub fn move(pointer: Int, point: Point) {
  held = @drag else return
  if held.pointer != pointer { return }

  crossed = tubes_along(workspace.tubes, held.last, point)
  covered = crossed.flat_map(tube => @brush.covers(workspace.tubes, tube))
  workspace.extend_stroke(covered.map(tube => tube.id))
  @drag = Drag { pointer, last: point }
}

pub fn release(pointer: Int) {
  if @drag?.pointer != pointer { return }
  @drag = none
  workspace.finish_stroke()
}

pub fn cancel() {
  @drag = none
  workspace.drop_stroke()
}

// Uses the tool on the selected tube, for someone at the keyboard.
pub fn dab() {
  covered = @brush.covers(workspace.tubes, viewpoint.selected else return)
  workspace.mark_tubes(covered.map(tube => tube.id), @mark else return)
}
