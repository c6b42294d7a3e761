// Fills a round shell with tubes, for someone who doesn't have the drawing's row counts to hand.
import ./layout { Layout, RowSize, half_pitch, lane_width, row_height }

pub const least_across = 8
pub const most_across = 50

pub type Across = Int where least_across <= it <= most_across

pub table Arrangement | label: Str               | bands: Int | is_split: Bool {
  one                 | "1 pass"                 | 1          | false
  two_stacked         | "2 passes, stacked"      | 2          | false
  two_abreast         | "2 passes, side by side" | 1          | true
  four_quadrants      | "4 passes, in quadrants" | 2          | true
  four_stacked        | "4 passes, stacked"      | 4          | false
  six                 | "6 passes"               | 3          | true
  eight               | "8 passes"               | 4          | true
}

// `across` is the bundle's diameter, in tubes.
pub fn round_layout(across: Across, arrangement: Arrangement) -> Layout {
  radius = across * half_pitch
  lanes = (arrangement.bands - 1) * lane_width
  row_count = (2 * radius + half_pitch - lanes) / row_height
  rows = List.filled_by(row_count, index => {
    height = F64(2 * index + 1 - row_count) / F64(row_count)
    row_size(F64(across) * (1.0 - height * height).sqrt(), index + 1, arrangement.is_split)
  })

  Layout {
    rows,
    partitions: even_partitions(rows, arrangement.bands),
    is_split: arrangement.is_split,
  }
}

// Counts a row's columns within `reach` half pitches of the center line. Odd rows have the even
// columns, and a vertical partition takes the one in the middle.
fn row_size(reach: F64, row: Int, is_split: Bool) -> RowSize {
  last = (reach - 0.25).floor().to_int_clamped(2, most_across)
  if row % 2 == 0 { return 2 * ((last + 1) / 2) }
  2 * (last / 2) + (if is_split { 0 } else { 1 })
}

// Puts each partition under the row that comes closest to giving the bands equal shares.
fn even_partitions(rows: [RowSize], bands: Int) -> List<Int> {
  var partitions = List<Int>(), row = 0
  for band in 1..bands {
    row += 1
    while (2 * rows[..row].sum() + rows[row]) * bands < 2 * rows.sum() * band { row += 1 }
    partitions.push(row)
  }

  partitions
}
