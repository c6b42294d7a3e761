// Decides how each tube is painted, for each way of looking at the bundle.
import ./survey { Tube }
import ./wear { Inspection, Loss, LossLimit, Verdict }

// Losses under the limit are painted in this many shades, and there's one more for the rest.
pub const shades = 10

pub type Lens = measured(Inspection) | projected(age: Int) | plan

pub type Face = unknown | loss(Loss) | judged(Verdict) | plug

pub fn Lens.face(self, tube: Tube, limit: LossLimit) -> Face {
  // No forecast paints an uninspected tube as being under its limit.
  claim if self is :projected(_) and tube.readings.latest is none and result is :loss(loss) {
    loss >= limit
  }

  match self {
    :measured(inspection) => match tube.readings.at(inspection) {
      some(loss) => :loss(loss)
      none => if tube.is_plugged() { :plug } else { :unknown }
    }
    _ if tube.is_plugged() => :plug
    :plan => if tube.verdict == :uninspected { :unknown } else { :judged(tube.verdict) }
    :projected(age) => {
      trend = tube.trend else return :unknown
      loss = trend.loss_at(age)
      if tube.readings.latest is none and loss < limit { :unknown } else { :loss(loss) }
    }
  }
}

pub fn shade_of(loss: Loss, limit: LossLimit) -> Int {
  claim (result == shades) == (loss >= limit)

  min(shades, loss * shades / limit)
}
