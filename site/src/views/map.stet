// The map that the person works on. presses.stet gives the order of its pointer's events.
import ../rules/end_map { spots }
import ../painting
import ../presses
import ../rules/layout { Point, row_height }
import ../rules/picking { Brush, tube_at }
import ../rules/plate { Plate, tube_radius }
import ../rules/survey { Tube }
import ../viewpoint
import ../workspace
import ./cluster_marks { ClusterName, ClusterOutline }
import ./tubesheet { Tubesheet }

pub live plate = Plate.around(workspace.tubes)

// Turns the pointer's place on either end's map into a point as seen from the front.
fn point_under(event: PointerEvent) -> Point {
  viewpoint.end.seen(@plate.point_at(event.x / event.width, event.y / event.height))
}

// Returns false for a key that the map has no use for.
fn hear_key(event: KeyEvent) -> Bool {
  match event.key {
    "ArrowLeft" => viewpoint.step(Point { x: -1, y: 0 })
    "ArrowRight" => viewpoint.step(Point { x: 1, y: 0 })
    "ArrowUp" => viewpoint.step(Point { x: 0, y: -1 })
    "ArrowDown" => viewpoint.step(Point { x: 0, y: 1 })
    " " | "Enter" => painting.dab()
    else => return false
  }

  event.prevent_default()
  true
}

pub view WorkingMap(on.key) {
  var pointer_at: Point? = none
  live hovered: Tube? = if @pointer_at is some(point) {
    tube_at(workspace.tubes, point)
  } else {
    none
  }

  <Tubesheet
    id="map"
    role="application"
    aria-label="Tube map. The arrows select a tube, and Space uses the tool."
    tabindex="0"
    job={workspace.job}
    plate={@plate}
    spots={spots(workspace.tubes, viewpoint.end)}
    passes={workspace.review.passes}
    end={viewpoint.end}
    lens={viewpoint.lens}
    to_probe={viewpoint.to_probe}
    class.has-brush={painting.tool != :select}
    on.keydown={if hear_key(event) { on.key() }}
    on.pointerdown={presses.pointer_down(event, point_under(event))}
    on.mousedown={presses.mouse_down(point_under(event))}
    on.pointermove={
      @pointer_at = point_under(event)
      painting.move(event.id, point_under(event))
    }
    on.pointerup={painting.release(event.id)}
    on.mouseup={presses.mouse_up()}
    on.pointercancel={painting.cancel()}
    on.pointerleave={@pointer_at = none}
  >
    view underlay() {
      for cluster in viewpoint.clusters { <ClusterOutline cluster={cluster}/> }
    }
    for cluster in viewpoint.clusters { <ClusterName cluster={cluster}/> }
    if viewpoint.selected is some(tube) { <Ring class="selection" tube={tube}/> }
    if @hovered is some(tube) { <Footprint middle={tube}/> }
  </Tubesheet>
  <p class="sr-only" role="status">
    if viewpoint.selected is some(tube) {
      "{tube.id.label()}: {tube.verdict.label}. {tube.plug.label}."
      if tube.readings.is_obstructed { " Obstructed." }
      if viewpoint.to_probe.has(tube.id) { " To probe." }
    }
  </p>
}

// Rings the tubes that a press would reach, and names the one under the pointer.
view Footprint(middle: Tube) {
  brush = if painting.tool == :select { Brush.single } else { painting.brush }

  for tube in brush.covers(workspace.tubes, middle) { <Ring class="footprint" tube={tube}/> }

  at = viewpoint.end.seen(middle.center)

  <g class="map-tag" transform="translate({at.x} {at.y - 34 - brush.rings * row_height})">
    <rect x="-30" y="-13" width="60" height="26" rx="6"/>
    <text>{middle.id.label()}</text>
  </g>
}

view Ring(tube: Tube, ...circle) {
  at = viewpoint.end.seen(tube.center)
  <circle cx={at.x} cy={at.y} r={tube_radius + 3} .../>
}
