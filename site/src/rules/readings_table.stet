// Reads an inspection's results from a table of row, tube and wall loss.
import csv
import ./heading { names_row_tube_and_loss }
import ./layout { Layout, TubeId }
import ./loss_cell { read_loss }
import ./problem { Problem }
import ./wear { Loss, deeper_of, is_at_least }

// Reports write OBS for a tube that wouldn't take the probe. Cells are compared in lower case.
const obstruction_code = "obs"

// A tube that's listed with no loss wasn't inspected.
pub type Losses = Map<TubeId, Loss?>

// A line that says OBS is a blank among the losses, and also puts its tube among the obstructed.
pub data Results { losses: Losses, obstructed: List<TubeId> }

data Line { number: Int, cells: List<Text> }

// One bad line refuses the whole table, so that no reading is lost unnoticed.
pub fn read_results(text: Str, layout: Layout) -> Results {
  lines = lines_of(text)
  if lines.is_empty() { fail Problem("There are no readings to import.") }
  Results { losses: losses_of(lines, layout), obstructed: obstructed_in(lines, layout) }
}

// Leaves out the headings and the blank lines.
fn lines_of(text: Str) -> List<Line> {
  var lines = List<Line>()
  var reader = csv.reader(text, csv.guess_separator(text))
  while (reader.next() catch error { fail Problem("That isn’t a table: {error}.") }) {
    cells = reader.row.map(cell => cell.trim().lower_ascii())
    if cells.all(cell => cell.is_empty()) { continue }
    if lines.is_empty() and is_heading(cells) {
      if names_row_tube_and_loss(cells) { continue }
      fail Problem("Line {reader.line}: the columns have to be Row, Tube and Wall loss %.")
    }

    lines.push(Line { number: reader.line, cells })
  }

  lines
}

// A line such as "Row 1,2,80" may be a reading, so it isn't a heading.
fn is_heading(cells: [Text]) -> Bool {
  not "{cells[0]}{cells.get(1) else ""}".bytes.any(byte => byte.is_digit())
}

fn losses_of(lines: [Line], layout: Layout) -> Losses {
  claim succeeds == every line in lines { read_line(line.cells, layout) succeeds }

  // No line's loss is taken as less than it is.
  claim if succeeds {
    every line in lines {
      if read_line(line.cells, layout) returns (id, loss) {
        result.get(id) is some(kept) and is_at_least(kept, loss)
      }
    }
  }

  // No result is made up: each is what some line gives for that tube.
  claim if succeeds {
    every id, kept in result {
      any line in lines {
        read_line(line.cells, layout) returns found and found == (id, kept)
      }
    }
  }

  var losses: Losses = Map()
  for line in lines {
    (id, loss) = read_line(line.cells, layout) catch problem {
      fail Problem("Line {line.number}: {problem.message}")
    }

    // A probe reports each flaw, so a tube may be listed again, and its deepest flaw counts.
    edit deepest = losses.get_or_insert(id, none)
    deepest = deeper_of(deepest, loss)
  }

  losses
}

fn obstructed_in(lines: [Line], layout: Layout) -> List<TubeId> {
  claim if succeeds {
    every id: TubeId {
      result.has(id) == any line in lines {
        read_line(line.cells, layout) returns found and found.0 == id and line.cells[2] == "obs"
      }
    }
  }

  lines
    .filter(line => line.cells.get(2) == obstruction_code)
    .map(line => read_line(line.cells, layout).0)
}

fn read_line(cells: [Text], layout: Layout) -> (TubeId, Loss?) {
  claim if succeeds {
    (id, loss) = result
    cells.size == 3
      and layout.has(id)
      and cells[0].to_int() == id.row
      and cells[1].to_int() == id.tube
      and if cells[2] == "obs" { loss is none } else { read_loss(cells[2]) == loss }
  }

  [row_cell, tube_cell, loss_cell] =
    cells else fail Problem("give just the row, the tube and the loss.")
  (some(row), some(tube)) = (row_cell.to_int(), tube_cell.to_int())
    else fail Problem("the row and the tube have to be whole numbers.")

  id = TubeId { row, tube }
  if not layout.has(id) { fail Problem("this bundle has no tube {id.label()}.") }
  (id, if loss_cell == obstruction_code { none } else { read_loss(loss_cell) })
}
