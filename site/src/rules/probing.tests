import ./fixtures { blank_job, id, measure, obstructed, sampled_job, short_sample_job }
import ./job { Plug }
import ./layout { Layout, RowSize }
import ./round_layout { Arrangement, round_layout }
import ./sample { sample_job }
import ./survey { tubes_of }
import ./wear { FirstReadings, Loss }

fn probes_of(job: Job) -> List<Probe> { tubes_to_probe(job, tubes_of(job)) }

fn listed(job: Job) -> List<Text> {
  probes_of(job).map(probe => "{probe.id.label()} {probe.reason.label}")
}

fn unread_job(layout: Layout, least: LeastProbed) -> Job {
  var job = blank_job().with_layout(layout)
  job.limits.least_probed = least
  job
}

test "a short pass gets just enough tubes, and one that has its least gets none" {
  expect probes_of(short_sample_job()).map(probe => (probe.pass, probe.reason))
    == [(2, :coverage), (2, :coverage)]
  expect listed(sampled_job()) == []
}

test "the tubes that touch damage are listed, across a partition too, until they're probed" {
  var job = sampled_job()
  job.mark([id(2, 4)], :reading(:latest, 30))
  for plug in [Plug.open, :planned] {
    job.mark([id(2, 4)], :plug(plug))
    expect listed(job) == ["1-4 Beside damage", "2-3 Beside damage", "3-4 Beside damage"]
  }

  job.mark([id(1, 4), id(2, 3), id(3, 4)], :reading(:latest, 0))
  expect listed(job) == []
}

test "an old reading lists its own tube if it condemns it, and an old plug lists its neighbors" {
  var job = sampled_job()
  job.mark([id(3, 2)], :reading(:earlier, 25))
  expect listed(job) == ["3-2 Old reading"]
  job.mark([id(3, 2)], :reading(:earlier, 24))
  expect listed(job) == []

  job.mark([id(4, 1)], :plug(:existing))
  expect listed(job) == ["3-1 Beside damage", "3-2 Beside damage", "4-2 Beside damage"]
  job.mark([id(3, 2)], :reading(:earlier, 25))
  expect listed(job) == ["3-1 Beside damage", "3-2 Old reading", "4-2 Beside damage"]
}

test "the choice for first readings decides whether a tube is damage to follow" {
  var job = sampled_job()
  job.mark([id(3, 1)], :reading(:latest, 28))
  expect listed(job) == ["3-2 Beside damage"]
  job.first_readings = :since_new
  expect listed(job) == []
}

test "the sample lists all its uninspected tubes, or with a least of 25 the two beside its patch" {
  var job = sample_job()
  expect probes_of(job).map(probe => probe.id.label())
    == ["6-10", "7-10", "7-11", "17-19", "20-3", "20-4", "21-3", "21-4"]
  job.limits.least_probed = 25
  expect listed(job) == ["6-10 Beside damage", "7-10 Beside damage"]
}

test "an obstructed tube is listed for no reason, and lists no neighbor" {
  var job = sampled_job()
  job.mark([id(3, 2)], :reading(:earlier, 25))
  job.mark([id(1, 1)], :plug(:planned))
  expect listed(job) == ["1-2 Beside damage", "3-2 Old reading"]
  expect listed(obstructed(job, [id(1, 2), id(3, 2)])) == []
}

test "the next tube takes an obstructed one's place, until the pass has no others" {
  var job = short_sample_job()
  for left in reverse 1..=8 {
    probes = probes_of(job)
    expect probes.map(probe => (probe.pass, probe.reason))
      == List.filled(min(2, left), (2, :coverage))
    job = obstructed(job, [probes[0].id])
    expect not probes_of(job).has(probes[0]) and probes[1..].all(it => probes_of(job).has(it))
  }

  expect listed(job) == []
}

type Hundred = Int where 0 <= it < 100

test "a quarter of a square is spread over it, and probing any ten leaves the rest" (
  picks: [Hundred; 10],
) {
  var job = unread_job(Layout { rows: List.filled(20, 20) }, 25)
  var ids = probes_of(job).map(probe => probe.id)
  expect ids.size == 100 and 40 <= ids.count(it => it.tube <= 10) <= 60
  for row in 1..=20 { expect ids.count(it => it.row == row) >= 3 }

  for pick in picks {
    job.mark([ids.remove(pick % ids.size)], :reading(:latest, 0))
  }

  expect probes_of(job).map(probe => probe.id) == ids
}

// Each row has about its share, and no tube is far from one that's listed. In an
// ideal spread, the furthest would be 0.58 of the spacing away.
fn expect_even_spread(layout: Layout, least: LeastProbed) {
  job = unread_job(layout, least)
  chosen = Set.of(probes_of(job).map(probe => probe.id))
  for pass in 1..=layout.pass_count() {
    own = tubes_of(job).filter(tube => tube.pass == pass)
    picked = own.filter(tube => chosen.has(tube.id))
    for row in 1..=layout.rows.size {
      share = F64(own.count(tube => tube.id.row == row) * picked.size) / F64(own.size)
      expect (F64(picked.count(tube => tube.id.row == row)) - share).abs() < 2.5
    }

    // Tubes are 30 units apart, and a pass of one row has them all in a line.
    tubes_each = F64(own.size) / F64(picked.size)
    is_line = own.all(tube => tube.id.row == own[0].id.row) or layout.rows.all(size => size == 1)
    spacing = 30.0 * (if is_line { tubes_each } else { tubes_each.sqrt() })
    for tube in own {
      expect picked.any(
        it => F64(it.center.squared_distance_to(tube.center)).sqrt() <= 2.0 * spacing
      )
    }
  }
}

test "the tubes for coverage are spread over each pass of a round bundle" {
  expect_even_spread(round_layout(each(16, 24, 35), each(Arrangement.all)), each(5, 10, 25, 50))
}

test "the tubes for coverage are spread over a square, a single row or a single column" {
  (rows, size) = each((13, 13), (21, 21), (34, 34), (1, 60), (60, 1))
  row_size = RowSize.of(size) else panic("that's a row's size")
  expect_even_spread(Layout { rows: List.filled(rows, row_size) }, each(3, 10, 20, 33, 75))
}

// Most tubes of a sampled bundle have no reading, and few are damaged.
table State      | earlier: Loss? | latest: Loss? | plug: Plug {
  good           | 5              | 6             | :open
  worn           | 20             | 30            | :open
  failing        | 10             | 30            | :open
  spent          | 5              | 60            | :open
  first          | none           | 28            | :open
  missed         | 24             | none          | :open
  missed_failing | 25             | none          | :open
  planned        | 5              | 6             | :planned
  planned_unread | none           | none          | :planned
  old_plug       | none           | none          | :existing
  old_plug_read  | 5              | 6             | :existing
}

type Index = Int where 0 <= it < 45

data Drawn {
  states: List<(Index, State)>,
  obstructions: List<Index>,
  least: LeastProbed,
  is_split: Bool,
  first: FirstReadings,
}

fn Drawn.job(self) -> Job {
  layout = Layout { rows: [6, 8, 9, 9, 7, 6], partitions: [2], is_split: @is_split }
  var job = unread_job(layout, @least)
  job.first_readings = @first
  for (index, state) in @states {
    tube = layout.ids()[index]
    measure(edit job, [tube], state.earlier, state.latest)
    job.mark([tube], :plug(state.plug))
  }

  obstructed(job, @obstructions.map(index => layout.ids()[index]))
}

// The first reason that fits, in README.md's order. This finds neighbors by their distance, where
// the code steps through the lattice. They're up to 44 units apart across a partition's lane.
fn slow_reason(tube: Tube, tubes: [Tube]) -> Reason {
  if tube.verdict is :spent | :failing { return :old_reading }
  for other in tubes {
    if other.center.squared_distance_to(tube.center) > 45 * 45 { continue }
    if other.plug != :open { return :beside_damage }
    if other.readings.latest is not none and other.verdict is :spent | :failing | :watch {
      return :beside_damage
    }
  }

  :coverage
}

test "the list matches a slow search, and has just enough tubes for coverage" (drawn: Drawn) {
  job = drawn.job()
  (tubes, probes) = (tubes_of(job), probes_of(job))
  unprobed = tubes.filter(tube => tube.plug == :open and tube.readings.latest is none)
  clear = unprobed.filter(tube => not drawn.obstructions.any(index => tubes[index].id == tube.id))
  expect probes
    == clear
      .map(tube => Probe { id: tube.id, pass: tube.pass, reason: slow_reason(tube, tubes) })
      .filter(probe => probe.reason != :coverage or probes.has(probe))

  for pass in 1..=job.layout.pass_count() {
    probed =
      tubes.count(it => it.pass == pass and it.plug != :existing and it.readings.latest is not none)
    needed = drawn.least * (probed + unprobed.count(it => it.pass == pass))
    reached = probed + probes.count(it => it.pass == pass)
    expect reached * 100 >= needed or reached == probed + clear.count(it => it.pass == pass)
    if probes.any(it => it.pass == pass and it.reason == :coverage) {
      expect (reached - 1) * 100 < needed
    }
  }
}

test "finding that a listed tube will last adds no tube" (drawn: Drawn) {
  before = probes_of(drawn.job())
  for probe in before {
    var job = drawn.job()
    job.mark([probe.id], :reading(:latest, 0))
    if job.verdict_on(job.record(probe.id).readings) == :sound {
      expect probes_of(job) == before.filter(it => it != probe)
    }
  }
}

test "the list doesn't depend on the order in which the readings came" (drawn: Drawn) {
  job = drawn.job()
  records = Map.of(job.records.keys().reversed(), tube => (tube, job.record(tube)))
  expect probes_of(Job { ..job, records }) == probes_of(job)
}
