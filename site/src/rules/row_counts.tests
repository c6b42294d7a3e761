import ./round_layout { Arrangement, round_layout }

test "a layout's rows read back" {
  layout = round_layout(each(8, 25, 50), each(Arrangement.all))
  expect read_layout(write_rows(layout), layout.is_split, layout.first_pass) == layout
}

test "rows may be separated by commas or lines" {
  expect read_layout("5, 8/\n8\t5", false, :top_left)
    == Layout { rows: [5, 8, 8, 5], partitions: [2] }
}

test "rows that make no bundle are refused" {
  text = each("", "/ 4", "4 /", "4 / / 4", "4 0", "4 61", "4 x", "4 1")
  expect read_layout(text, true, :top_left) fails Problem { .. }
  expect read_layout("4 ".repeat(61), true, :top_left) fails Problem { .. }
}
