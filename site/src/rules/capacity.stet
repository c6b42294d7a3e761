// Counts the plugs in each pass and in the whole bundle, and works out the flow that's left.
import math { pi }
import ./job { Quantity, Share, TubeSide }
import ./survey { Tube }

// In turbulent flow, friction rises with about this power of the velocity.
const friction_exponent = 1.8

// `condemned` and `uninspected` count only tubes that are still open.
pub data Tally { tubes: Size, plugged: Size, condemned: Size, uninspected: Size }
  where plugged <= tubes

pub fn tally_of(tubes: [Tube]) -> Tally {
  Tally {
    tubes: tubes.size,
    plugged: tubes.count(tube => tube.is_plugged()),
    condemned: tubes.count(tube => tube.is_open_but_condemned()),
    uninspected: tubes.count(tube => tube.is_open_but_uninspected()),
  }
}

pub fn pass_tally(tubes: [Tube], pass: Int) -> Tally {
  tally_of(tubes.filter(tube => tube.pass == pass))
}

pub fn Tally.open(self) -> Int { @tubes - @plugged }

// The most plugs that stay within a limit.
pub fn Tally.allowance(self, limit: Share) -> Int {
  claim result * 1000 <= @tubes * limit.units < (result + 1) * 1000

  @tubes * limit.units / 1000
}

pub fn Tally.excess(self, limit: Share) -> Int { max(0, @plugged - @allowance(limit)) }

// The share of the flow area and the surface that's lost. It's rounded up, so a share that's over
// its limit never reads as equal to it.
pub fn Tally.lost(self) -> Share {
  claim (result.units - 1) * @tubes < @plugged * 1000 <= result.units * @tubes

  Share.units((@plugged * 1000).ceil_div(@tubes))
}

// `speedup` is the velocity as a multiple of what it would be with no plugs.
pub data PassFlow { velocity: F64, speedup: F64 }

// `friction` is the pressure drop along the tubes, as a multiple of what it would be with no plugs.
pub data Flow { passes: List<PassFlow>, friction: F64 }

// All of the fluid crosses each pass in turn, so there's no flow once any pass is fully plugged.
pub fn flow_of(passes: [Tally], tube_side: TubeSide) -> Flow? {
  claim (result is none) == passes.any(pass => pass.plugged == pass.tubes)

  if passes.any(pass => pass.open() == 0) { return none }

  bore_meters = to_float(tube_side.bore) / 1000.0
  cubic_meters_a_second = to_float(tube_side.flow) / 3600.0
  through_one_tube = cubic_meters_a_second / (pi / 4.0 * bore_meters * bore_meters)
  Flow {
    passes: passes.map(pass => PassFlow {
      velocity: through_one_tube / F64(pass.open()),
      speedup: F64(pass.tubes) / F64(pass.open()),
    }),
    friction: passes.sum(pass => resistance(pass.open()))
      / passes.sum(pass => resistance(pass.tubes)),
  }
}

pub fn Flow.passes_faster_than(self, limit: Quantity) -> List<Int> {
  var numbers = List<Int>()
  for index, pass in @passes {
    if pass.velocity > to_float(limit) { numbers.push(index + 1) }
  }

  numbers
}

fn to_float(quantity: Quantity) -> F64 { F64(quantity.units) / 100.0 }

fn resistance(open_tubes: Int) -> F64 { F64(open_tubes).pow(-friction_exponent) }
