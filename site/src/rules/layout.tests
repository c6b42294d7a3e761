fn passes(layout: Layout) -> List<Int> { layout.ids().map(id => layout.pass_of(id)) }
fn columns(layout: Layout) -> List<Int> { layout.ids().map(id => layout.column_of(id)) }

test "tubes are numbered by row, and then from the left" {
  layout = Layout { rows: [2, 3] }
  expect layout.ids().map(id => id.label()) == ["1-1", "1-2", "2-1", "2-2", "2-3"]
  expect layout.center_of(TubeId { row: 1, tube: 1 }) == Point { x: -15, y: -13 }
  expect layout.center_of(TubeId { row: 2, tube: 3 }) == Point { x: 30, y: 13 }
}

test "rows are staggered even when they are the same size" {
  expect columns(Layout { rows: [2, 2, 2] }) == [-1, 1, 0, 2, -1, 1]
  expect columns(Layout { rows: [4, 3], is_split: true }) == [-4, -2, 2, 4, -3, -1, 1]
}

test "passes snake away from the first one's corner" {
  six = Layout { rows: [2, 2, 2], partitions: [1, 2], is_split: true }
  expect passes(six) == [1, 2, 4, 3, 5, 6]
  expect passes(Layout { ..six, first_pass: :top_right }) == [2, 1, 3, 4, 6, 5]
  expect passes(Layout { ..six, first_pass: :bottom_left }) == [5, 6, 4, 3, 1, 2]
  expect passes(Layout { ..six, is_split: false }) == [1, 1, 2, 2, 3, 3]
}

test "a layout with an empty pass is refused" {
  expect not is_buildable([], [], false)
  expect not is_buildable([2, 2], [2], false)
  expect not is_buildable([2, 2], [1, 1], false)
  expect not is_buildable([1, 2], [1], true)
}

test "no tubes overlap, and no pass is empty" (
  sizes: [RowSize; 3],
  is_split: Bool,
  first_pass: Corner,
) {
  rows: List<RowSize> = [sizes[0], sizes[1], sizes[2]]
  if not is_buildable(rows, [1], is_split) { return }

  layout = Layout { rows, partitions: [1], is_split, first_pass }
  centers = layout.ids().map(id => layout.center_of(id))
  for index, a in centers {
    expect centers[..index].all(b => (a.x - b.x).pow(2) + (a.y - b.y).pow(2) >= 30 * 30)
  }

  expect Set.of(passes(layout)).size == layout.pass_count()
}

// Follows the fluid from the first corner, and lists the tubes of each compartment in turn.
fn walk(layout: Layout) -> List<List<TubeId>> {
  edges = [0] + layout.partitions.sorted() + [layout.rows.size]
  var bands = List.filled_by(edges.size - 1, index => (edges[index], edges[index + 1]))
  if layout.first_pass is :bottom_left | :bottom_right { bands.reverse() }

  var is_on_right = layout.first_pass is :top_right | :bottom_right
  var compartments = List<List<TubeId>>()
  for (top, bottom) in bands {
    band = layout.ids().filter(id => top < id.row <= bottom)
    if not layout.is_split {
      compartments.push(band)
      continue
    }

    compartments.push(band.filter(id => (layout.center_of(id).x > 0) == is_on_right))
    is_on_right = not is_on_right
    compartments.push(band.filter(id => (layout.center_of(id).x > 0) == is_on_right))
  }

  compartments
}

test "passes follow the fluid, in whatever order a job file lists its partitions" {
  choices: List<List<Int>> = [[], [2], [4, 1], [3, 1, 2], [1, 2, 3, 4]]
  layout = Layout {
    rows: [2, 5, 4, 4, 3],
    partitions: each(choices),
    is_split: each(false, true),
    first_pass: each(Corner.all),
  }

  by_pass = List.filled_by(
    layout.pass_count(),
    index => layout.ids().filter(id => layout.pass_of(id) == index + 1),
  )
  expect by_pass == walk(layout)
}
