// Chooses the tubes to probe next.
import fields
import ./coverage { coverage_of }
import ./job { Job, LeastProbed }
import ./layout { TubeId }
import ./survey { Place, Tube, neighbor_steps }

pub table Reason | label: Str {
  old_reading    | "Old reading"
  beside_damage  | "Beside damage"
  coverage       | "Coverage"
}

pub Reason is fields.Fields

pub data Probe { id: TubeId, pass: Int, reason: Reason }
pub Probe is fields.Fields

// The list is in the order of the tubes' numbers.
pub fn tubes_to_probe(job: Job, tubes: [Tube]) -> List<Probe> {
  damage = Set.of(tubes.filter(marks_damage).map(tube => tube.place()))
  var probes = List<Probe>()
  for pass in 1..=job.layout.pass_count() {
    own = tubes.filter(tube => tube.pass == pass)
    probes.append(probes_in_pass(own, damage, job.limits.least_probed))
  }

  probes.sorted_by(probe => (probe.id.row, probe.id.tube))
}

// An old reading alone doesn't count, since that tube is itself listed to probe.
fn marks_damage(tube: Tube) -> Bool {
  tube.is_plugged() or (tube.is_probed() and tube.verdict != :sound)
}

fn probes_in_pass(own: [Tube], damage: Set<Place>, least: LeastProbed) -> List<Probe> {
  candidates = own
    .filter(tube => tube.is_unprobed())
    .sorted_by(spreading_rank)
    .map(tube => Probe { id: tube.id, pass: tube.pass, reason: reason_for(tube, damage) })
  suspects = candidates.filter(probe => probe.reason != :coverage)
  others = candidates.filter(probe => probe.reason == :coverage)
  wanted = max(0, coverage_of(own).shortfall(least) - suspects.size)
  suspects + others[..wanted]
}

fn reason_for(tube: Tube, damage: Set<Place>) -> Reason {
  if tube.verdict.needs_plug { return :old_reading }
  if neighbor_steps.any(step => damage.has(tube.place_after(step))) { return :beside_damage }
  :coverage
}

// However many tubes are taken in this order, they're spread evenly. From one tube to the next in a
// row, the rank goes 0.618 of the way round, which is the golden ratio. The step for a row is the
// one that a search found to keep like ranks furthest apart in the lattice.
//
// The rank depends on nothing but the tube's place, so a new reading never reshuffles the list.
fn spreading_rank(tube: Tube) -> Int { (3090 * tube.column + 1351 * tube.id.row).floor_mod(10_000) }
