// Works out where to move a zoomed map so that a tube is in view, one direction at a time.
import ./plate { Plate, tube_radius }

// A tube is kept within this share of the frame from its middle, which leaves its neighbors showing
// and keeps it clear of the zoom's buttons.
const leeway = 0.3

// The frame's length and the map's, in pixels before any zoom. The map is in the middle.
pub data Span { frame: F64, map: F64 }

// `middle` is the point that's shown in the middle of the frame, as a share of the frame's length.
// This moves it no further than it has to, for a tube that's `offset` from the center of the plate.
pub fn Span.middle_to_show(self, plate: Plate, offset: Int, middle: F64, scale: F64) -> F64 {
  unit = @map / @frame / F64(2 * plate.reach())
  tube = 0.5 + F64(offset) * unit
  slack = max(0.0, leeway / scale - F64(tube_radius) * unit)
  middle.clamp(tube - slack, tube + slack)
}
