import ./fixtures { blank_job, fast_wear_job, four_years_on, id, measure, new_year, obstructed }
import ./readings_table { read_results }

test "no text that follows a reading can lower it" (loss: Loss, rest: Text) {
  results = read_results("1,1,{loss}\n{rest}", blank_job().layout) catch _ { return }
  job = imported(blank_job(), :latest, results, :unasked).job
  expect job.record(id(1, 1)).readings.latest is some(kept) and kept >= loss
  expect results.losses.all((tube, _) => job.layout.has(tube))
}

// With only four tubes, random lines often name the same one.
type Place = Int where 1 <= it <= 2
type Thousandths = Int where 1000 <= it <= 100_000
data Flaw { row: Place, tube: Place, depth: Thousandths? }

table Dialect | separator: Str | point: Str | line_end: Str {
  commas      | ","            | "."        | "\n"
  semicolons  | ";"            | ","        | "\r\n"
  tabs        | "\t"           | ","        | "\n\n"
}

fn report_of(flaws: [Flaw], dialect: Dialect, has_heading: Bool) -> Text {
  var lines = List<Text>()
  if has_heading {
    lines.push(["Row", "Tube", "Loss %"].join(dialect.separator))
  }

  for flaw in flaws {
    depth = flaw.depth.map(it => "{it / 1000}{dialect.point}{(it % 1000).zero_pad(3)}") else ""
    lines.push(["{flaw.row}", "{flaw.tube}", depth].join(dialect.separator))
  }

  lines.join(dialect.line_end)
}

test "an import gives each listed tube its deepest flaw, and changes nothing else" (
  flaws: List<Flaw>,
  dialect: Dialect,
  has_heading: Bool,
) {
  if flaws.is_empty() { return }

  var job = blank_job()
  measure(edit job, [id(1, 2)], 10, 30)
  job.mark([id(2, 2)], :plug(:planned))
  results = read_results(report_of(flaws, dialect, has_heading), job.layout)
  imported = with_losses(job, :latest, results.losses)
  for tube in job.layout.ids() {
    var expected = copy job.record(tube)
    own = flaws.filter(flaw => id(flaw.row, flaw.tube) == tube)
    if not own.is_empty() {
      deepest = own.filter_map(flaw => flaw.depth).max()
      expected.readings.latest = if deepest is some(depth) { (depth + 999) / 1000 } else { none }
    }

    expect imported.record(tube) == expected
  }
}

test "OBS marks a tube at the latest inspection, and is a blank at the earlier one" {
  results = read_results(each("3,1,OBS", "3,1, obs ", "3;1;Obs", "3\t1\t oBS"), blank_job().layout)
  expect imported(blank_job(), :latest, results, :unasked).job
    == obstructed(blank_job(), [id(3, 1)])
  expect imported(blank_job(), :earlier, results, :unasked).job == blank_job()
}

table Cell | text: Str | loss: Loss? {
  blank    | ""        | none
  obs      | "OBS"     | none
  ndd      | "NDD"     | 0
  shallow  | "4"       | 4
  deep     | "80"      | 80
}

test "whatever a tube had and its lines say, it's obstructed just when the README says" (
  had: Cell,
  first: Cell,
  rest: List<Cell>,
  inspection: Inspection,
  is_replaced: Bool,
) {
  var job = blank_job()
  measure(edit job, [id(1, 1)], had.loss, had.loss)
  if had == :obs { job = obstructed(job, [id(1, 1)]) }

  cells = [first] + rest[..min(2, rest.size)]
  results = read_results(cells.map(cell => "1,1,{cell.text}").join("\n"), job.layout)
  overwrites = overwrites_of(job, inspection, results.losses)
  answer: Answer = if is_replaced { :replace(overwrites) } else { :keep }
  after = imported(job, inspection, results, answer).job.record(id(1, 1)).readings

  losses = cells.filter_map(cell => cell.loss)
  kept = if inspection == :earlier and had.loss is not none {
    had.loss
  } else {
    (losses + [had].filter_map(cell => cell.loss)).max()
  }

  expect after.at(inspection) == if is_replaced { losses.max() } else { kept }
  expect after.is_obstructed
    == if inspection == :earlier {
      had == :obs
    } else {
      after.latest is none and (had == :obs or cells.has(:obs))
    }
}

test "a kept reading that has the earlier inspection's date is repeated without a question" {
  missed = four_years_on(four_years_on(fast_wear_job()))
  results = read_results("4,4,24", missed.layout)
  expect imported(missed, :earlier, results, :unasked) fails NeedsAnswer { .. }

  var described = missed.setup()
  described.schedule.earlier = new_year(2027)
  job = imported(missed.revised(described), :earlier, results, :unasked).job
  expect job.record(id(4, 4)).readings.kept_rate?.gain == 24
}
