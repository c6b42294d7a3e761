// Decides how each tube is painted, for each way of looking at the bundle.
import ./layout { TubeId }
import ./survey { Tube }
import ./wear { Inspection, Loss, LossLimit, Verdict }

// Losses under the limit are painted in this many shades, and there's one more for the rest.
pub const shades = 10

pub type Lens = measured(Inspection) | projected(age: Int) | plan

// A plug is drawn with the number that it holds. A kept loss is from before the inspection shown.
pub type Face = unknown | obstructed | loss(Loss) | kept(Loss) | judged(Verdict) | plug(TubeId)

pub fn Lens.face(self, tube: Tube, limit: LossLimit) -> Face {
  // Only a plugged tube shows a plug, and the number on it is the tube's own.
  claim if result is :plug(number) { tube.plug != :open and number == tube.id }

  // On the plan and the forecast, a plugged tube always shows as a plug.
  claim if tube.plug != :open and self is not :measured(_) { result == :plug(tube.id) }

  // On the plan, an open tube shows its own verdict.
  claim if self is :plan and tube.plug == :open {
    if tube.verdict == :uninspected { result == :unknown } else { result == :judged(tube.verdict) }
  }

  claim if result is :judged(_) { self is :plan }
  claim if result is :kept(_) { self is :measured(_) }

  // An inspection's map shows just its readings, and sets apart those that were kept from before.
  claim every loss: Loss {
    if self is :measured(inspection) {
      reading = if inspection == :latest { tube.readings.latest } else { tube.readings.earlier }
      is_kept = inspection == :earlier and tube.readings.kept_from is not none
      (result == :loss(loss)) == (reading == loss and not is_kept)
        and (result == :kept(loss)) == (reading == loss and is_kept)
    }
  }

  // The latest inspection's map marks just the obstructed tubes, and no other map marks any.
  claim (result == :obstructed)
    == (self == :measured(:latest) and tube.readings.is_obstructed and tube.readings.latest is none)

  // No forecast paints an uninspected tube as being under its limit.
  claim if self is :projected(_) and tube.readings.latest is none and result is :loss(loss) {
    loss >= limit
  }

  match self {
    :measured(inspection) => match tube.readings.at(inspection) {
      some(loss) if inspection == :earlier and tube.readings.kept_from is not none => :kept(loss)
      some(loss) => :loss(loss)
      none if inspection == :latest and tube.readings.is_obstructed => :obstructed
      none => if tube.is_plugged() { :plug(tube.id) } else { :unknown }
    }
    _ if tube.is_plugged() => :plug(tube.id)
    :plan => if tube.verdict == :uninspected { :unknown } else { :judged(tube.verdict) }
    :projected(age) => {
      trend = tube.trend else return :unknown
      loss = trend.loss_at(age)
      if tube.readings.latest is none and loss < limit { :unknown } else { :loss(loss) }
    }
  }
}

pub fn shade_of(loss: Loss, limit: LossLimit) -> Int {
  claim (result == shades) == (loss >= limit)

  min(shades, loss * shades / limit)
}
