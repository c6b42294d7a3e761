// The tube layout: which tubes there are, where each one sits, and which pass it belongs to.
// Everything here is as seen from the front end.
import fields
import json { Json }

pub const max_rows = 60
pub const max_row_size = 60

// Lengths are in drawing units. These two make a triangular pitch, to a tenth of a percent.
pub const half_pitch = 15
pub const row_height = 26

// The extra gap that a pass partition takes.
pub const lane_width = 14

pub type RowSize = Int where 1 <= it <= max_row_size

// A tube's number. Rows count from the top, and tubes from the left of the front end.
pub data TubeId { row: Int, tube: Int }
TubeId is Json
pub TubeId is fields.Fields

pub fn TubeId.label(self) -> Text {
  // A written number leads back to its row and its tube, so no two tubes share one.
  claim if @row >= 1 and @tube >= 1 { tube_named(result) == self }

  "{@row}-{@tube}"
}

pub spec fn tube_named(number: Str) -> TubeId? {
  (row, some(tube)) = number.cut('-') else return none
  TubeId { row: try row.to_int(), tube: try tube.to_int() }
}

pub spec fn comes_before(a: TubeId, b: TubeId) -> Bool {
  a.row < b.row or (a.row == b.row and a.tube < b.tube)
}

pub spec fn is_in_order(ids: [TubeId]) -> Bool {
  every later in 0..ids.size {
    every earlier in 0..later { comes_before(ids[earlier], ids[later]) }
  }
}

// A point on the tubesheet, measured rightward and downward from its center.
pub data Point { x: Int, y: Int }

pub fn Point.squared_distance_to(self, other: Point) -> Int {
  (@x - other.x).pow(2) + (@y - other.y).pow(2)
}

pub table Corner | label: Str     | is_bottom: Bool | is_right: Bool {
  top_left       | "Top left"     | false           | false
  top_right      | "Top right"    | false           | true
  bottom_left    | "Bottom left"  | true            | false
  bottom_right   | "Bottom right" | true            | true
}

Corner is Json

pub data Layout {
  rows: List<RowSize>,
  // A horizontal partition runs under each of these rows.
  partitions: List<Int> = [],
  // Whether a vertical partition divides every row in two.
  is_split: Bool = false,
  first_pass: Corner = :top_left,
} where is_buildable(rows, partitions, is_split)

Layout is Json

// Every pass needs at least one tube.
pub fn is_buildable(rows: [RowSize], partitions: [Int], is_split: Bool) -> Bool {
  1 <= rows.size <= max_rows
    and partitions.all(row => 1 <= row < rows.size and partitions.count(it => it == row) == 1)
    and (not is_split or rows.all(size => size >= 2))
}

pub fn Layout.has(self, id: TubeId) -> Bool {
  1 <= id.row <= @rows.size and 1 <= id.tube <= @rows[id.row - 1]
}

// Lists every tube exactly once, in the order of their numbers.
pub fn Layout.ids(self) -> List<TubeId> {
  claim every id: TubeId { result.has(id) == @has(id) }
  claim is_in_order(result)

  var ids = List<TubeId>()
  for index, size in @rows {
    row = index + 1
    for tube in 1..=size {
      invariant every id: TubeId {
        ids.has(id) == (@has(id) and (id.row < row or (id.row == row and id.tube < tube)))
      }

      ids.push(TubeId { row, tube })
    }
  }

  ids
}

pub fn Layout.pass_count(self) -> Int {
  (@partitions.size + 1) * (if @is_split { 2 } else { 1 })
}

// The passes snake away from the first one's corner, so each is beside the one before it.
pub fn Layout.pass_of(self, id: TubeId) -> Int {
  require @has(id)
  claim 1 <= result <= @pass_count()

  above = @partitions_above(id.row)
  band = if @first_pass.is_bottom { @partitions.size - above } else { above }
  if not @is_split { return band + 1 }

  starts_on_right = @first_pass.is_right == (band % 2 == 0)
  2 * band + (if @is_in_right_half(id) == starts_on_right { 1 } else { 2 })
}

fn Layout.partitions_above(self, row: Int) -> Int { @partitions.count(under => under < row) }

// In a split row of an odd size, the left half has the extra tube.
fn Layout.left_half_size(self, row: Int) -> Int { (@rows[row - 1] + 1) / 2 }

fn Layout.is_in_right_half(self, id: TubeId) -> Bool { id.tube > @left_half_size(id.row) }

// How many half pitches a tube is to the right of the center line. A row has only odd columns or
// only even ones, and the next row has the others, which is what staggers them.
pub fn Layout.column_of(self, id: TubeId) -> Int {
  require @has(id)

  if @is_split {
    innermost = 1 + id.row % 2
    past_middle = id.tube - @left_half_size(id.row)
    if past_middle > 0 { return innermost + 2 * (past_middle - 1) }
    return 2 * past_middle - innermost
  }

  // A row is centered, unless that would put its tubes straight under those above.
  size = @rows[id.row - 1]
  nudge = (size + @rows[0] + id.row - 1) % 2
  2 * id.tube - size - 1 + nudge
}

pub fn Layout.row_y(self, row: Int) -> Int {
  (2 * row - @rows.size - 1) * (row_height / 2)
    + (2 * @partitions_above(row) - @partitions.size) * (lane_width / 2)
}

// Where the partition under this row is drawn. A vertical one is drawn on the center line.
pub fn Layout.partition_y(self, row: Int) -> Int { (@row_y(row) + @row_y(row + 1)) / 2 }

pub fn Layout.center_of(self, id: TubeId) -> Point {
  require @has(id)

  column = @column_of(id)
  lane = if @is_split { column.clamp(-1, 1) * (lane_width / 2) } else { 0 }
  Point { x: column * half_pitch + lane, y: @row_y(id.row) }
}

// From the front, the numbers rise to the right along a row, and its tubes never overlap.
pub proof fn numbers_rise_to_the_right(layout: Layout, a: TubeId, b: TubeId) {
  require layout.has(a) and layout.has(b) and a.row == b.row and a.tube < b.tube
  claim layout.center_of(b).x >= layout.center_of(a).x + 2 * half_pitch
}

pub proof fn rows_count_from_the_top(layout: Layout, a: TubeId, b: TubeId) {
  require layout.has(a) and layout.has(b) and a.row < b.row
  claim layout.center_of(b).y >= layout.center_of(a).y + row_height
}

// Two tubes are in the same pass just when no partition runs between them.
pub proof fn partitions_divide_the_passes(layout: Layout, a: TubeId, b: TubeId) {
  require layout.has(a) and layout.has(b) and a.row <= b.row

  spec is_parted_across = any under in layout.partitions { a.row <= under < b.row }
  spec is_parted_down =
    layout.is_split and (layout.center_of(a).x < 0) != (layout.center_of(b).x < 0)
  claim (layout.pass_of(a) != layout.pass_of(b)) == (is_parted_across or is_parted_down)
}

// A horizontal partition is drawn below its row and above the next, clear of every tube.
pub proof fn partitions_are_drawn_between_their_rows(layout: Layout, under: Int, id: TubeId) {
  require layout.partitions.has(under) and layout.has(id)

  spec drop = layout.center_of(id).y - layout.partition_y(under)
  claim if id.row <= under { drop < -half_pitch } else { drop > half_pitch }
}

// A vertical partition halves each row, clear of every tube, and an odd tube goes to its left.
pub proof fn a_split_halves_each_row(layout: Layout, id: TubeId) {
  require layout.is_split and layout.has(id)

  spec x = layout.center_of(id).x
  claim if 2 * id.tube <= layout.rows[id.row - 1] + 1 { x < -half_pitch } else { x > half_pitch }
}

pub proof fn the_first_pass_is_in_its_corner(layout: Layout, id: TubeId) {
  require layout.has(id)
  require id.row == if layout.first_pass is :top_left | :top_right { 1 } else { layout.rows.size }
  require id.tube
    == if layout.first_pass is :top_left | :bottom_left { 1 } else { layout.rows[id.row - 1] }
  claim layout.pass_of(id) == 1
}

// An empty pass would have no share of plugs to check.
pub proof fn no_pass_is_empty(layout: Layout, pass: Int) {
  require 1 <= pass <= layout.pass_count()
  claim any id: TubeId { layout.has(id) and layout.pass_of(id) == pass }

  band = if layout.is_split { (pass - 1) / 2 } else { pass - 1 }
  above = if layout.first_pass.is_bottom { layout.partitions.size - band } else { band }
  row = last_row_under(layout, above, layout.rows.size)
  (first, last) = (TubeId { row, tube: 1 }, TubeId { row, tube: layout.rows[row - 1] })
  prove layout.has(first) and layout.has(last)
  prove layout.pass_of(first) == pass or layout.pass_of(last) == pass
}

// Goes up from `row` to one that has just this many partitions above it.
spec fn last_row_under(layout: Layout, partitions: Int, row: Int) -> Int {
  require 1 <= row <= layout.rows.size and 0 <= partitions <= layout.partitions_above(row)
  decreases row
  claim 1 <= result <= row and layout.partitions_above(result) == partitions

  if row == 1 or layout.partitions_above(row) == partitions { return row }
  last_row_under(layout, partitions, row - 1)
}
