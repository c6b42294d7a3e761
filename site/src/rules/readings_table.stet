// Reads an inspection's results from a table of row, tube and wall loss.
import csv
import fields
import time { Date }
import ./heading { names_row_tube_and_loss }
import ./job { Job }
import ./layout { Layout, TubeId }
import ./loss_cell { read_loss }
import ./problem { Problem }
import ./wear { Inspection, Loss, deeper_of, is_at_least }

// Reports write OBS for a tube that wouldn't take the probe. Cells are compared in lower case.
const obstruction_code = "obs"

// A tube that's listed with no loss wasn't inspected.
pub type Losses = Map<TubeId, Loss?>

// A line that says OBS is a blank among the losses, and also puts its tube among the obstructed.
pub data Results { losses: Losses, obstructed: List<TubeId> }

data Line { number: Int, cells: List<Text> }

// One bad line refuses the whole table, so that no reading is lost unnoticed.
pub fn read_results(text: Str, layout: Layout) -> Results {
  lines = lines_of(text)
  if lines.is_empty() { fail Problem("There are no readings to import.") }
  Results { losses: losses_of(lines, layout), obstructed: obstructed_in(lines, layout) }
}

// Leaves out the headings and the blank lines.
fn lines_of(text: Str) -> List<Line> {
  var lines = List<Line>()
  var reader = csv.reader(text, csv.guess_separator(text))
  while (reader.next() catch error { fail Problem("That isn’t a table: {error}.") }) {
    cells = reader.row.map(cell => cell.trim().lower_ascii())
    if cells.all(cell => cell.is_empty()) { continue }
    if lines.is_empty() and is_heading(cells) {
      if names_row_tube_and_loss(cells) { continue }
      fail Problem("Line {reader.line}: the columns have to be Row, Tube and Wall loss %.")
    }

    lines.push(Line { number: reader.line, cells })
  }

  lines
}

// A line such as "Row 1,2,80" may be a reading, so it isn't a heading.
fn is_heading(cells: [Text]) -> Bool {
  not "{cells[0]}{cells.get(1) else ""}".bytes.any(byte => byte.is_digit())
}

fn losses_of(lines: [Line], layout: Layout) -> Losses {
  claim succeeds == every line in lines { read_line(line.cells, layout) succeeds }

  // No line's loss is taken as less than it is.
  claim if succeeds {
    every line in lines {
      if read_line(line.cells, layout) returns (id, loss) {
        result.get(id) is some(kept) and is_at_least(kept, loss)
      }
    }
  }

  // No result is made up: each is what some line gives for that tube.
  claim if succeeds {
    every id, kept in result {
      any line in lines {
        read_line(line.cells, layout) returns found and found == (id, kept)
      }
    }
  }

  var results: Losses = Map()
  for line in lines {
    (id, loss) = read_line(line.cells, layout) catch problem {
      fail Problem("Line {line.number}: {problem.message}")
    }

    // A probe reports each flaw, so a tube may be listed again, and its deepest flaw counts.
    edit deepest = results.get_or_insert(id, none)
    deepest = deeper_of(deepest, loss)
  }

  results
}

fn obstructed_in(lines: [Line], layout: Layout) -> List<TubeId> {
  claim if succeeds {
    every id: TubeId {
      result.has(id) == any line in lines {
        read_line(line.cells, layout) returns found and found.0 == id and line.cells[2] == "obs"
      }
    }
  }

  lines
    .filter(line => line.cells.get(2) == obstruction_code)
    .map(line => read_line(line.cells, layout).0)
}

fn read_line(cells: [Text], layout: Layout) -> (TubeId, Loss?) {
  claim if succeeds {
    (id, loss) = result
    cells.size == 3
      and layout.has(id)
      and cells[0].to_int() == id.row
      and cells[1].to_int() == id.tube
      and if cells[2] == "obs" { loss is none } else { read_loss(cells[2]) == loss }
  }

  [row_cell, tube_cell, loss_cell] =
    cells else fail Problem("give just the row, the tube and the loss.")
  (some(row), some(tube)) = (row_cell.to_int(), tube_cell.to_int())
    else fail Problem("the row and the tube have to be whole numbers.")

  id = TubeId { row, tube }
  if not layout.has(id) { fail Problem("this bundle has no tube {id.label()}.") }
  (id, if loss_cell == obstruction_code { none } else { read_loss(loss_cell) })
}

// A reading that an import may only replace with consent. `taken` is the date that it has now.
pub data Overwrite { id: TubeId, from: Loss, taken: Date, to: Loss? }
pub Overwrite is fields.Fields

// What the person has said about those. To replace some is no consent to replace any other.
pub type Answer = unasked | keep | replace(List<Overwrite>)

pub data NeedsAnswer { overwrites: List<Overwrite> }

pub fn imported(job: Job, inspection: Inspection, results: Results, answer: Answer) -> Job {
  // No reading of either inspection is lowered or erased, unless that very change was agreed to.
  claim if succeeds {
    every id: TubeId {
      every which: Inspection {
        to = result.record(id).readings.at(which)
        taken = job.record(id).readings.date_of(which, job.schedule)
        if job.record(id).readings.at(which) is some(from) and not is_at_least(to, from) {
          which == inspection
            and answer is :replace(agreed)
            and agreed.has(Overwrite { id, from, taken, to })
        }
      }
    }
  }

  // Nor does an earlier reading lose its value, its date or its rate in any other way.
  claim if succeeds {
    every id: TubeId {
      (before, after) = (job.record(id).readings, result.record(id).readings)
      taken = before.date_of(:earlier, job.schedule)
      is_agreed = inspection == :earlier
        and answer is :replace(agreed)
        and before.earlier is some(from)
        and agreed.has(Overwrite { id, from, taken, to: after.earlier })
      if before.earlier is not none and not is_agreed {
        after.earlier == before.earlier
          and after.date_of(:earlier, job.schedule) == taken
          and after.kept_rate == before.kept_rate
      }
    }
  }

  // It asks just when there's an overwrite that hasn't been answered for.
  spec asked = overwrites_of(job, inspection, results.losses)
  claim fails == match answer {
    :unasked => not asked.is_empty()
    :keep => false
    :replace(agreed) => not asked.all(it => agreed.has(it))
  }

  // A reading that's kept is left just as it was, and every other result is imported.
  claim if succeeds {
    every id in job.layout.ids() {
      before = job.record(id)
      measured = match results.losses.get(id) {
        some(loss) if answer != :keep or not needs_consent(job, inspection, id, loss) =>
          before.marked(:reading(inspection, loss), job.schedule)
        else => before
      }

      // Only the latest inspection's import marks a tube as obstructed.
      is_marked = inspection == :latest and results.obstructed.has(id)
      result.record(id)
        == if is_marked { measured.marked(:obstructed(true), job.schedule) } else { measured }
    }
  }

  claim if succeeds { identical(result, Job { ..job, records: result.records }) }

  overwrites = overwrites_of(job, inspection, results.losses)
  var taken = copy results.losses
  match answer {
    :unasked => if not overwrites.is_empty() { fail NeedsAnswer { overwrites } }
    :keep => taken.retain((id, loss) => overwrite_of(job, inspection, id, loss) is none)
    :replace(agreed) => if not overwrites.all(it => agreed.has(it)) {
      fail NeedsAnswer { overwrites }
    }
  }

  var next = with_results(job, inspection, taken)
  if inspection == :latest { next.mark(results.obstructed, :obstructed(true)) }
  next
}

pub fn overwrites_of(job: Job, inspection: Inspection, results: Losses) -> List<Overwrite> {
  claim every it: Overwrite {
    result.has(it)
      == (job.record(it.id).readings.at(inspection) == it.from
        and job.record(it.id).readings.date_of(inspection, job.schedule) == it.taken
        and results.get(it.id) == some(it.to)
        and needs_consent(job, inspection, it.id, it.to))
  }

  job.layout.ids().filter_map(id => overwrite_of(job, inspection, id, try results.get(id)))
}

// A deeper latest reading can only count against a tube. A deeper or a later earlier one makes its
// wear look slower, so any change to that is asked about.
fn overwrite_of(job: Job, inspection: Inspection, id: TubeId, to: Loss?) -> Overwrite? {
  readings = job.record(id).readings
  from = try readings.at(inspection)
  is_harmless = match inspection {
    :earlier => readings.has_earlier(to, job.schedule.earlier, job.schedule)
    :latest => deeper_of(from, to) == to
  }

  if is_harmless { return none }
  Overwrite { id, from, taken: readings.date_of(inspection, job.schedule), to }
}

spec fn needs_consent(job: Job, inspection: Inspection, id: TubeId, to: Loss?) -> Bool {
  readings = job.record(id).readings
  from = readings.at(inspection) else return false
  is_redated = readings.kept_from is some(taken) and taken != job.schedule.earlier
  not is_at_least(to, from) or (inspection == :earlier and (to != from or is_redated))
}

fn with_results(take job: Job, inspection: Inspection, results: Losses) -> Job {
  // A tube that isn't listed keeps the reading that it has, or stays without one.
  claim every id: TubeId {
    if not results.has(id) { result.record(id) == job.record(id) }
  }

  // One that's listed gets just its result, at just this inspection, so a blank leaves no reading.
  claim every id, loss in results {
    if job.layout.has(id) {
      result.record(id) == job.record(id).marked(:reading(inspection, loss), job.schedule)
    }
  }

  claim identical(result, Job { ..job, records: result.records })

  groups = grouped_by_loss(results)
  for loss, ids in groups {
    invariant every id: TubeId {
      before = (old job).record(id)
      if results.get(id) is some(found) and not _rest.has(found) and job.layout.has(id) {
        job.record(id) == before.marked(:reading(inspection, found), job.schedule)
      } else {
        job.record(id) == before
      }
    }

    job.mark(ids, :reading(inspection, loss))
  }

  job
}

// Each mark checks all of a job's records, so tubes that have the same loss are marked together.
fn grouped_by_loss(results: Losses) -> Map<Loss?, List<TubeId>> {
  claim every loss, ids in result {
    every id: TubeId { ids.has(id) == (results.get(id) == some(loss)) }
  }

  claim every _, loss in results { result.has(loss) }

  var groups = Map<Loss?, List<TubeId>>()
  for id, loss in results {
    invariant every found: Loss? {
      every other: TubeId {
        (groups.get(found) is some(ids) and ids.has(other))
          == (results.get(other) == some(found) and not _rest.has(other))
      }
    }

    groups.get_or_insert(loss, []).push(id)
  }

  groups
}
