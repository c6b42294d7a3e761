// The frame that zooms and pans the working map, and follows the selected tube.
import browser
import extra/zoomable { Zoom, Zoomable }
import ../painting
import ../rules/framing { Span }
import ../viewpoint
import ./map { WorkingMap }

// Space acts on the selected tube, so the keys never leave that out of sight.
pub view FramedMap() {
  var zoom = Zoom()

  fn show_selected() {
    tube = viewpoint.selected else return
    if @zoom.scale == 1.0 { return }

    frame = document.get_element_by_id("map-frame") else panic("the map is drawn in its frame")
    (width, height) = (F64(frame.client_width), F64(frame.client_height))
    side = min(width, height)
    at = viewpoint.end.seen(tube.center)
    moved = Zoom(
      scale: @zoom.scale,
      x: Span { frame: width, map: side }.middle_to_show(map.plate, at.x, @zoom.x, @zoom.scale),
      y: Span { frame: height, map: side }.middle_to_show(map.plate, at.y, @zoom.y, @zoom.scale),
    )

    // A stroke can't go on once other tubes are under the pointer.
    if moved != @zoom { painting.cancel() }
    @zoom = moved
  }

  task follow_a_turn {
    restart on viewpoint.end

    show_selected()
  }

  <div class="map-frame" id="map-frame">
    <Zoomable label="Tubesheet" fills={true} zoom={edit @zoom}>
      <WorkingMap
        on.key={
          show_selected()
          Window.scroll_into_view("map-frame")
        }
      />
    </Zoomable>
  </div>
}
