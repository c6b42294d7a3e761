// Works out which tubes a pointer or a brush is on. Points are as seen from the front.
import ./layout { Point }
import ./survey { Tube }

// This is a little more than a tube's radius, so the gaps between tubes aren't dead.
const pick_radius = 16

// A drag is sampled at steps this long, which is too short to skip a tube.
const sample_step = 6

pub table Brush | label: Str | rings: Int {
  single        | "1"        | 0
  small         | "7"        | 1
  large         | "19"       | 2
  huge          | "61"       | 4
}

pub fn tube_at(tubes: [Tube], point: Point) -> Tube? {
  nearest = try tubes.min_by(tube => tube.center.squared_distance_to(point))
  if nearest.center.squared_distance_to(point) > pick_radius * pick_radius { return none }
  nearest
}

// A fast drag reports few points, so this finds the tubes on the line between two of them.
pub fn tubes_along(tubes: [Tube], from: Point, to: Point) -> List<Tube> {
  (across, down) = (to.x - from.x, to.y - from.y)
  steps = max(across.abs(), down.abs()) / sample_step + 1
  var crossed = List<Tube>()
  for step in 0..=steps {
    point = Point { x: from.x + across * step / steps, y: from.y + down * step / steps }
    tube = tube_at(tubes, point) else continue
    if crossed.last()?.id != tube.id { crossed.push(tube) }
  }

  crossed
}

pub fn Brush.covers(self, tubes: [Tube], middle: Tube) -> List<Tube> {
  tubes.filter(tube => steps_between(tube, middle) <= @rings)
}

// A step to the next row also moves one column, and a step along a row moves two.
fn steps_between(a: Tube, b: Tube) -> Int {
  (rows, columns) = ((a.id.row - b.id.row).abs(), (a.column - b.column).abs())
  rows + max(0, columns - rows) / 2
}

// The next tube along a row, or the nearest one in the next row. It's none past the bundle's edge.
pub fn step_from(tubes: [Tube], from: Tube, direction: Point) -> Tube? {
  row = tubes.filter(tube => tube.id.row == from.id.row + direction.y)
  if direction.y == 0 {
    return row.first_where(tube => tube.id.tube == from.id.tube + direction.x)
  }

  // Two tubes are equally near, so lean each way in turn, or the steps would drift sideways.
  lean = if from.id.row % 2 == 0 { 1 } else { -1 }
  row.min_by(tube => (tube.center.x - from.center.x - lean).abs())
}
