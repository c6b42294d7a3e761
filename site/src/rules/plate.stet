// The geometry of the tubesheet round the tubes, as seen from the front.
import ./layout { Layout, Point }
import ./survey { Tube }

pub const tube_radius = 13
pub const flange_width = 46
pub const label_width = 76
pub const label_height = 32

// How far the middle of a row's number is from the middle of its first tube.
pub const row_number_offset = 28

// The row numbers go in this margin, outside the outermost tubes' centers. It's wide enough to keep
// them clear of the passes' labels, which overhang the flange.
const margin = 56

pub data Plate { radius: Int }

pub fn Plate.around(tubes: [Tube]) -> Plate {
  furthest = tubes.map(tube => tube.center.x.pow(2) + tube.center.y.pow(2)).max() else 0
  Plate { radius: max(150, root(furthest)) + margin }
}

pub fn Plate.bolt_circle(self) -> Int { @radius + flange_width / 2 }

// Half of the drawing's width.
pub fn Plate.reach(self) -> Int { @radius + flange_width + 20 }

// The point that's these fractions of the way across and down the drawing.
pub fn Plate.point_at(self, across: F64, down: F64) -> Point {
  width = 2 * @reach()
  Point {
    x: ((across - 0.5) * F64(width)).round().to_int_clamped(-width, width),
    y: ((down - 0.5) * F64(width)).round().to_int_clamped(-width, width),
  }
}

pub fn Plate.half_width_at(self, y: Int) -> Int { root(@radius * @radius - y * y) }

// A pass is labeled on the flange, level with its middle and on its own side.
pub fn Plate.pass_label_at(self, layout: Layout, tubes: [Tube], pass: Int) -> Point {
  own = tubes.filter(tube => tube.pass == pass)
  y = (own[0].center.y + own[own.size - 1].center.y) / 2
  x = root(@bolt_circle().pow(2) - y * y)
  Point { x: if layout.is_split and own[0].center.x < 0 { -x } else { x }, y }
}

fn root(square: Int) -> Int {
  F64(square).sqrt().round().to_int() else panic("it's off the plate")
}
