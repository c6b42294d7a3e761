fn passes(layout: Layout) -> List<Int> { layout.ids().map(id => layout.pass_of(id)) }
fn columns(layout: Layout) -> List<Int> { layout.ids().map(id => layout.column_of(id)) }

test "tubes are numbered by row, and then from the left" {
  layout = Layout { rows: [2, 3] }
  expect layout.ids().map(id => id.label()) == ["1-1", "1-2", "2-1", "2-2", "2-3"]
  expect layout.center_of(TubeId { row: 1, tube: 1 }) == Point { x: -15, y: -13 }
  expect layout.center_of(TubeId { row: 2, tube: 3 }) == Point { x: 30, y: 13 }
}

test "rows are staggered even when they are the same size" {
  expect columns(Layout { rows: [2, 2, 2] }) == [-1, 1, 0, 2, -1, 1]
  expect columns(Layout { rows: [4, 3], is_split: true }) == [-4, -2, 2, 4, -3, -1, 1]
}

test "passes snake away from the first one's corner" {
  six = Layout { rows: [2, 2, 2], partitions: [1, 2], is_split: true }
  expect passes(six) == [1, 2, 4, 3, 5, 6]
  expect passes(Layout { ..six, first_pass: :top_right }) == [2, 1, 3, 4, 6, 5]
  expect passes(Layout { ..six, first_pass: :bottom_left }) == [5, 6, 4, 3, 1, 2]
  expect passes(Layout { ..six, is_split: false }) == [1, 1, 2, 2, 3, 3]
}

test "a layout with an empty pass is refused" {
  expect not is_buildable([], [], false)
  expect not is_buildable([2, 2], [2], false)
  expect not is_buildable([2, 2], [1, 1], false)
  expect not is_buildable([1, 2], [1], true)
}

test "no tubes overlap, and no pass is empty" (
  sizes: [RowSize; 3],
  is_split: Bool,
  first_pass: Corner,
) {
  rows: List<RowSize> = [sizes[0], sizes[1], sizes[2]]
  if not is_buildable(rows, [1], is_split) { return }

  layout = Layout { rows, partitions: [1], is_split, first_pass }
  centers = layout.ids().map(id => layout.center_of(id))
  for index, a in centers {
    expect centers[..index].all(b => (a.x - b.x).pow(2) + (a.y - b.y).pow(2) >= 30 * 30)
  }

  expect Set.of(passes(layout)).size == layout.pass_count()
}
