import ./fixtures { blank_job }
import ./layout { RowSize, is_buildable }
import ./round_layout { Arrangement, round_layout }
import ./survey { tubes_of }

// A row's number of two digits reaches this far from its middle.
const number_radius = 8

fn expect_labels_in_place(layout: Layout) {
  tubes = tubes_of(blank_job().with_layout(layout))
  plate = Plate.around(tubes)
  row_numbers = tubes
    .filter(tube => tube.id.tube == 1)
    .map(tube => Point { ..tube.center, x: tube.center.x - row_number_offset })
  for pass in 1..=layout.pass_count() {
    label = plate.pass_label_at(layout, tubes, pass)
    own = (tubes.first_where(tube => tube.pass == pass) else panic("no pass is empty")).center
    expect not layout.is_split or (label.x < 0) == (own.x < 0)
    for row in layout.partitions {
      expect (label.y < layout.partition_y(row)) == (own.y < layout.partition_y(row))
    }

    expect not row_numbers.any(at => is_covered(at, number_radius, label))
    expect not tubes.any(tube => is_covered(tube.center, tube_radius, label))
  }
}

fn is_covered(middle: Point, radius: Int, label: Point) -> Bool {
  (middle.x - label.x).abs() < label_width / 2 + radius
    and (middle.y - label.y).abs() < label_height / 2 + radius
}

test "in a round bundle, each label is beside its own pass, and covers no tube or number" {
  expect_labels_in_place(round_layout(each(8..=50), each(Arrangement.all)))
}

data Row { size: RowSize, has_partition_above: Bool }

test "in any bundle, each label is beside its own pass, and covers no tube or number" (
  drawn: List<Row>,
  is_split: Bool,
) {
  rows = drawn.map(row => row.size)
  var partitions = List<Int>()
  for index, row in drawn {
    if index > 0 and row.has_partition_above { partitions.push(index) }
  }

  if is_buildable(rows, partitions, is_split) {
    expect_labels_in_place(Layout { rows, partitions, is_split })
  }
}
