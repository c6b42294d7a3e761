// How much of a pass or the bundle the latest inspection has reached.
import ./job { LeastProbed }
import ./survey { Tube }

pub data Coverage { probed: Size, unprobed: Size }

pub fn coverage_of(tubes: [Tube]) -> Coverage {
  claim result.probed
    == tubes.count(tube => tube.readings.latest is not none and tube.plug != :existing)
  claim result.unprobed == tubes.count(tube => tube.readings.latest is none and tube.plug == :open)

  Coverage {
    probed: tubes.count(tube => tube.is_probed()),
    unprobed: tubes.count(tube => tube.is_unprobed()),
  }
}

pub fn Coverage.total(self) -> Int { @probed + @unprobed }

// It's rounded down, so a pass that's short never reads as having its least.
pub fn Coverage.percent(self) -> Int? {
  claim (result is none) == (@probed == 0 and @unprobed == 0)
  claim if result is some(percent) {
    percent * (@probed + @unprobed) <= 100 * @probed < (percent + 1) * (@probed + @unprobed)
  }

  if @total() == 0 { none } else { 100 * @probed / @total() }
}

// The fewest tubes that have yet to be probed, to reach the least.
pub fn Coverage.shortfall(self, least: LeastProbed) -> Int {
  claim 0 <= result <= @unprobed
  claim (@probed + result) * 100 >= least * (@probed + @unprobed)
  claim result == 0 or (@probed + result - 1) * 100 < least * (@probed + @unprobed)

  max(0, (least * @total()).ceil_div(100) - @probed)
}
