// Reads an inspection's results from a table of row, tube and wall loss.
import csv
import ./job { Job }
import ./layout { Layout, TubeId }
import ./loss_cell { read_loss }
import ./problem { Problem }
import ./wear { Inspection, Loss }

// A tube that's listed with no loss wasn't inspected.
pub type Results = Map<TubeId, Loss?>

// One bad line refuses the whole table, so that no reading is lost unnoticed.
pub fn read_results(text: Str, layout: Layout) -> Results {
  var results: Results = Map()
  var reader = csv.reader(text, csv.guess_separator(text))
  while (reader.next() catch error { fail Problem("That isn’t a table: {error}.") }) {
    cells = reader.row.map(cell => cell.trim().lower_ascii())
    is_heading = results.is_empty() and cells[0].starts_with("row")
    if is_heading or cells.all(cell => cell.is_empty()) { continue }

    (id, loss) = read_line(cells, layout) catch problem {
      fail Problem("Line {reader.line}: {problem.message}")
    }

    // A probe reports each flaw, so a tube may be listed again, and its deepest flaw counts.
    edit deepest = results.get_or_insert(id, none)
    if (loss else -1) > (deepest else -1) { deepest = loss }
  }

  if results.is_empty() { fail Problem("There are no readings to import.") }
  results
}

fn read_line(cells: [Text], layout: Layout) -> (TubeId, Loss?) {
  [row_cell, tube_cell, loss_cell] =
    cells else fail Problem("give just the row, the tube and the loss.")
  (some(row), some(tube)) = (row_cell.to_int(), tube_cell.to_int())
    else fail Problem("the row and the tube have to be whole numbers.")

  id = TubeId { row, tube }
  if not layout.has(id) { fail Problem("this bundle has no tube {id.label()}.") }
  (id, read_loss(loss_cell))
}

// Tubes that aren't in the results keep the reading that they have, or stay without one.
pub fn with_results(take job: Job, inspection: Inspection, results: Results) -> Job {
  var by_loss = Map<Loss?, List<TubeId>>()
  for id, loss in results { by_loss.get_or_insert(loss, []).push(id) }
  for loss, ids in by_loss { job.mark(ids, :reading(inspection, loss)) }
  job
}
