// Chooses the tubes to probe next.
import fields
import ./coverage { coverage_of }
import ./job { Job, LeastProbed }
import ./layout { TubeId, comes_before }
import ./survey { Place, Tube, neighbor_steps, tubes_of }

pub table Reason | label: Str {
  old_reading    | "Old reading"
  beside_damage  | "Beside damage"
  coverage       | "Coverage"
}

pub Reason is fields.Fields

pub data Probe { id: TubeId, pass: Int, reason: Reason }
pub Probe is fields.Fields

pub fn tubes_to_probe(job: Job, tubes: [Tube]) -> List<Probe> {
  // Only unprobed tubes that aren't obstructed are listed, each with its own number and pass, and
  // the first reason that fits.
  claim every probe in result {
    any tube in tubes { can_be_probed(tube) and probe == entry_for(tube, tubes) }
  }

  // None is left out that has a reason other than coverage.
  claim every tube in tubes {
    if can_be_probed(tube)
        and 1 <= tube.pass <= job.layout.pass_count()
        and entry_for(tube, tubes).reason != :coverage {
      result.has(entry_for(tube, tubes))
    }
  }

  // Each pass gets enough to reach the least, or else every tube that can be probed, and none for
  // coverage that it doesn't need.
  claim every pass in 1..=job.layout.pass_count() {
    is_just_enough(result, tubes, pass, job.limits.least_probed)
  }

  claim every later in 0..result.size {
    every earlier in 0..later { not comes_before(result[later].id, result[earlier].id) }
  }

  candidates = candidates_in(tubes)
  var probes = List<Probe>()
  for pass in 1..=job.layout.pass_count() {
    invariant every probe in probes { probe.pass < pass and candidates.has(probe) }
    invariant every probe in candidates {
      if 1 <= probe.pass < pass and probe.reason != :coverage { probes.has(probe) }
    }

    invariant every done in 1..pass { is_just_enough(probes, tubes, done, job.limits.least_probed) }

    own = tubes.filter(tube => tube.pass == pass)
    shortfall = coverage_of(own).shortfall(job.limits.least_probed)

    // Obstructions can leave a pass with fewer tubes to probe than it's short of.
    chosen = chosen_from(candidates, pass, min(shortfall, own.count(tube => tube.awaits_probe())))
    prove is_just_enough(chosen, tubes, pass, job.limits.least_probed)
    prove every done in 1..=pass {
      is_just_enough(probes + chosen, tubes, done, job.limits.least_probed)
    } by {
      passes_are_counted_apart(probes, chosen, pass, done)
    }

    probes.extend(chosen)
  }

  spec by_pass = probes
  in_order = probes.sorted_by(probe => (probe.id.row, probe.id.tube))
  prove every pass in 1..=job.layout.pass_count() {
    listed_in(in_order, pass) == listed_in(by_pass, pass)
      and suspects_in(in_order, pass) == suspects_in(by_pass, pass)
  }

  in_order
}

// This goes all the way from a job's own records to its list.
pub proof fn an_obstructed_tube_is_never_listed(job: Job, probe: Probe) {
  require tubes_to_probe(job, tubes_of(job)).has(probe)
  claim not job.record(probe.id).readings.is_obstructed
}

// Only an obstruction in a pass can leave its list too short to reach the least.
pub proof fn a_clear_pass_gets_its_least(job: Job, tubes: [Tube], pass: Int) {
  require 1 <= pass <= job.layout.pass_count()
  require tubes.all(tube => tube.pass != pass or not tube.readings.is_obstructed)

  spec coverage = coverage_of(tubes.filter(tube => tube.pass == pass))
  claim if tubes_to_probe(job, tubes) returns probes {
    listed_in(probes, pass)
      == max(coverage.shortfall(job.limits.least_probed), suspects_in(probes, pass))
  }

  own = tubes.filter(tube => tube.pass == pass)
  prove own.count(can_be_probed) == coverage.unprobed
}

// Every tube that awaits the probe, with the reason that it would be listed for, in the order to
// take them.
fn candidates_in(tubes: [Tube]) -> List<Probe> {
  claim every probe in result {
    any tube in tubes { can_be_probed(tube) and probe == entry_for(tube, tubes) }
  }

  claim every tube in tubes {
    if can_be_probed(tube) { result.has(entry_for(tube, tubes)) }
  }

  damage = Damage(tubes)
  unprobed = tubes.filter(tube => tube.awaits_probe()).sorted_by(spreading_rank)
  var candidates = List<Probe>()
  for done, tube in unprobed {
    invariant candidates.size == done
    invariant every i in 0..done { candidates[i] == entry_for(unprobed[i], tubes) }

    candidates.push(Probe { id: tube.id, pass: tube.pass, reason: damage.reason_for(tube) })
  }

  candidates
}

// Takes all of a pass's suspects, and then others until it has as many as are wanted.
fn chosen_from(candidates: [Probe], pass: Int, wanted: Int) -> List<Probe> {
  claim every probe in result { probe.pass == pass and candidates.has(probe) }
  claim every probe in candidates {
    if probe.pass == pass and probe.reason != :coverage { result.has(probe) }
  }

  claim listed_in(result, pass) == max(wanted, suspects_in(result, pass))

  suspects = candidates.filter(probe => probe.pass == pass and probe.reason != :coverage)
  others = candidates.filter(probe => probe.pass == pass and probe.reason == :coverage)
  suspects + others[..max(0, wanted - suspects.size)]
}

// The places of the tubes whose neighbors have to be probed.
type Damage { tubes: [Tube], places: Set<Place> }
  claim every place: Place {
    @places.has(place) == any tube in @tubes { shows_damage(tube) and tube.place() == place }
  }

fn Damage.new(tubes: [Tube]) -> Damage {
  Damage { tubes, places: Set.of(tubes.filter(calls_for_probing).map(tube => tube.place())) }
}

// Whether the tubes that touch this one have to be probed. Unlike `can_join_a_cluster` in
// clusters.stet, any plug counts. An old reading alone doesn't, since that tube is itself listed.
fn calls_for_probing(tube: Tube) -> Bool {
  tube.is_plugged() or (tube.is_probed() and (tube.verdict.needs_plug or tube.verdict == :watch))
}

fn Damage.reason_for(self, tube: Tube) -> Reason {
  claim result == entry_for(tube, @tubes).reason

  if tube.verdict.needs_plug { return :old_reading }
  if neighbor_steps.any(step => @places.has(tube.place_after(step))) { return :beside_damage }
  :coverage
}

// However many tubes are taken in this order, they're spread evenly. From one tube to the next in a
// row, the rank goes 0.618 of the way round, which is the golden ratio. The step for a row is the
// one that a search found to keep like ranks furthest apart in the lattice.
//
// The rank depends on nothing but the tube's place, so a new reading never reshuffles the list.
fn spreading_rank(tube: Tube) -> Int { (3090 * tube.column + 1351 * tube.id.row).floor_mod(10_000) }

spec fn can_be_probed(tube: Tube) -> Bool {
  tube.plug == :open and tube.readings.latest is none and not tube.readings.is_obstructed
}

spec fn entry_for(tube: Tube, tubes: [Tube]) -> Probe {
  is_beside_damage = any other in tubes { touches(tube, other) and shows_damage(other) }
  reason: Reason = if tube.verdict is :spent | :failing {
    :old_reading
  } else if is_beside_damage {
    :beside_damage
  } else {
    :coverage
  }

  Probe { id: tube.id, pass: tube.pass, reason }
}

// Columns are half a pitch apart.
spec fn touches(a: Tube, b: Tube) -> Bool {
  (rows, columns) = (a.id.row - b.id.row, a.column - b.column)
  (rows == 0 and (columns == 2 or columns == -2))
    or ((rows == 1 or rows == -1) and (columns == 1 or columns == -1))
}

spec fn shows_damage(tube: Tube) -> Bool {
  tube.plug != :open
    or (tube.readings.latest is not none and tube.verdict is :spent | :failing | :watch)
}

spec fn is_just_enough(probes: [Probe], tubes: [Tube], pass: Int, least: LeastProbed) -> Bool {
  own = tubes.filter(tube => tube.pass == pass)
  wanted = min(coverage_of(own).shortfall(least), own.count(can_be_probed))
  listed_in(probes, pass) == max(wanted, suspects_in(probes, pass))
}

spec fn listed_in(probes: [Probe], pass: Int) -> Int { probes.count(probe => probe.pass == pass) }

spec fn suspects_in(probes: [Probe], pass: Int) -> Int {
  probes.count(probe => probe.pass == pass and probe.reason != :coverage)
}

proof fn passes_are_counted_apart(before: [Probe], chosen: [Probe], pass: Int, counted: Int) {
  require before.all(probe => probe.pass < pass) and chosen.all(probe => probe.pass == pass)

  spec part = if counted == pass { chosen } else { before }
  claim listed_in(before + chosen, counted) == listed_in(part, counted)
  claim suspects_in(before + chosen, counted) == suspects_in(part, counted)
}
