// The two ends of the bundle, each as someone sees it who stands facing it.
import ./job { Job }
import ./layout { Point, TubeId }
import ./lens { Face, Lens }
import ./probing { Probe, tubes_to_probe }
import ./survey { Tube, tubes_of }

pub table End | label: Str  | first_tube_side: Str {
  front       | "Front end" | "left"
  rear        | "Rear end"  | "right"
}

// Walking round to the rear swaps left and right, and leaves the top at the top.
pub fn End.seen(self, point: Point) -> Point {
  if self == :front { point } else { Point { x: -point.x, y: point.y } }
}

pub data Spot { at: Point, tube: Tube }

pub fn spots(tubes: [Tube], end: End) -> List<Spot> {
  tubes.map(tube => Spot { at: end.seen(tube.center), tube })
}

pub const printed_lens = Lens.plan

pub data EndMaps { front: List<Spot>, rear: List<Spot> }

pub fn end_maps(job: Job) -> EndMaps {
  // Each plugged tube is drawn as a plug on both maps, under its own number.
  claim every id: TubeId {
    if job.record(id).plug != :open {
      shows_plug(result.front, id, job) and shows_plug(result.rear, id, job)
    }
  }

  // Every other tube is drawn too, and nothing on either map misleads the crew.
  claim every id: TubeId {
    result.front.any(spot => spot.tube.id == id) == job.layout.has(id)
  }

  claim every spot in result.front { is_truthful(spot, job) }
  claim every spot in result.rear { is_truthful(spot, job) }
  claim every spot in result.front {
    if printed_face(spot, job) is :judged(verdict) {
      verdict == job.verdict_on(job.record(spot.tube.id).readings)
    }
  }

  // The front map is the one that matches the layout, so the two can't be swapped.
  claim every spot in result.front {
    job.layout.has(spot.tube.id) and spot.at == job.layout.center_of(spot.tube.id)
  }

  // The maps are mirror images, tube for tube.
  claim result.front.size == result.rear.size
  claim every i in 0..result.front.size {
    (front, rear) = (result.front[i], result.rear[i])
    rear.tube == front.tube and rear.at.x == -front.at.x and rear.at.y == front.at.y
  }

  // A crew can't be sent to the wrong tube: no number is used twice, and no open tube has a plug.
  claim every later in 0..result.front.size {
    every earlier in 0..later { result.front[earlier].tube.id != result.front[later].tube.id }
  }

  claim every spot in result.front { spot.tube.plug == job.record(spot.tube.id).plug }

  tubes = tubes_of(job)
  EndMaps { front: spots(tubes, :front), rear: spots(tubes, :rear) }
}

// The probe sheet's map is one of those two. A tube that's listed to probe is on it under its own
// number, and shows neither as a plug nor as lasting.
pub proof fn a_tube_to_probe_is_no_plug(job: Job, probe: Probe, end: End) {
  require tubes_to_probe(job, tubes_of(job)).has(probe)

  spec map = spots(tubes_of(job), end)
  claim if end_maps(job) returns maps {
    map == if end == :front { maps.front } else { maps.rear }
  }

  claim job.layout.has(probe.id)
  claim every spot in map {
    if spot.tube.id == probe.id {
      printed_face(spot, job) is :unknown | :judged(:failing | :spent)
    }
  }
}

spec fn printed_face(spot: Spot, job: Job) -> Face {
  printed_lens.face(spot.tube, job.limits.wall_loss)
}

spec fn shows_plug(map: [Spot], id: TubeId, job: Job) -> Bool {
  any spot in map {
    spot.tube.id == id and spot.tube.plug != :open and printed_face(spot, job) == :plug(id)
  }
}

// Whether the job's record bears out what's printed in a tube.
spec fn is_truthful(spot: Spot, job: Job) -> Bool {
  record = job.record(spot.tube.id)
  match printed_face(spot, job) {
    :plug(number) => record.plug != :open and number == spot.tube.id
    :unknown => record.plug == :open and record.readings.latest is none
    :judged(:sound | :watch) => record.plug == :open and record.readings.latest is not none
    :judged(:failing | :spent) => record.plug == :open
    :judged(:uninspected) | :obstructed | :loss(_) | :kept(_) => false
  }
}
