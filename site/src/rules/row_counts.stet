// Reads and writes a layout's rows as a person would copy them from a drawing, as in "5 8 / 8 5".
import ./layout { Corner, Layout, RowSize, is_buildable, max_row_size, max_rows }
import ./problem { Problem }

pub fn write_rows(layout: Layout) -> Text {
  var words = List<Text>()
  for index, size in layout.rows {
    words.push("{size}")
    if layout.partitions.has(index + 1) { words.push("/") }
  }

  words.join(" ")
}

pub fn read_layout(text: Str, is_split: Bool, first_pass: Corner) -> Layout {
  var rows = List<RowSize>(), partitions = List<Int>()
  spaced = text.replace("/", " / ").replace(",", " ")
  for word in spaced.words() {
    if word == "/" { partitions.push(rows.size) } else { rows.push(read_size(word)) }
  }

  if not 1 <= rows.size <= max_rows { fail Problem("Enter from 1 to {max_rows} rows.") }
  if is_split and rows.has(1) {
    fail Problem("A vertical partition needs two tubes in every row.")
  }

  if not is_buildable(rows, partitions, is_split) {
    fail Problem("Each / needs a row on both sides.")
  }

  Layout { rows, partitions, is_split, first_pass }
}

fn read_size(word: Str) -> RowSize {
  if word.to_int() is some(number) and RowSize.of(number) is some(size) { return size }
  fail Problem("“{word}” isn’t a number of tubes from 1 to {max_row_size}.")
}
