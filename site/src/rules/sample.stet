// An invented exchanger for the first visit. Its inlet jet has worn a patch in pass 1, and
// plugging all of that takes the pass over its limit while the bundle stays within its own.
import random
import time { Date }
import ./job { Job, Record, TubeSide }
import ./layout { Point, TubeId }
import ./round_layout { round_layout }
import ./wear { Loss, Readings, Schedule }

// A round patch of wear, which is `depth` points deep in its middle and fades out by `radius`.
data Patch { center: Point, radius: F64, depth: F64 }

const patches = [
  Patch { center: Point { x: -125, y: -275 }, radius: 185.0, depth: 60.0 },
  Patch { center: Point { x: 45, y: 335 }, radius: 165.0, depth: 44.0 },
  Patch { center: Point { x: 270, y: -25 }, radius: 120.0, depth: 27.0 },
]

// The probe couldn't get through these tubes at the latest inspection.
const fouled = [(6, 10), (7, 10), (7, 11), (20, 3), (20, 4), (21, 3), (21, 4), (17, 19)]
const old_plugs = [(3, 3), (3, 4), (12, 4), (19, 17), (27, 6)]
const lone_pits = [(9, 17), (18, 8)]

pub fn sample_job() -> Job {
  layout = round_layout(24, :four_quadrants)
  var scatter = random.new(2104)
  var records = Map<TubeId, Record>()
  for id in layout.ids() {
    loss = 3.0 + 13.0 * scatter.float() + patches.sum(patch => patch.loss_at(layout.center_of(id)))
    records[id] = record_for(id, loss, 0.55 + 0.15 * scatter.float())
  }

  Job {
    tag: "E-2104 (sample)",
    service: "Crude overhead condenser",
    layout,
    schedule: Schedule {
      installed: Date { year: 2015, month: 1, day: 5 },
      earlier: Date { year: 2023, month: 1, day: 5 },
      latest: Date { year: 2027, month: 1, day: 5 },
      shutdown: Date { year: 2031, month: 1, day: 5 },
    },
    tube_side: TubeSide { flow: 150, bore: 14.83 },
    records,
  }
}

fn Patch.loss_at(self, point: Point) -> F64 {
  distance = F64(point.squared_distance_to(@center)).sqrt()
  @depth * max(0.0, 1.0 - distance / @radius).pow(1.3)
}

fn record_for(id: TubeId, loss: F64, earlier_share: F64) -> Record {
  place = (id.row, id.tube)
  earlier = whole(loss * earlier_share)
  if old_plugs.has(place) {
    return Record { readings: Readings { earlier: 55 }, plug: :existing }
  }

  if fouled.has(place) { return Record { readings: Readings { earlier } } }

  latest = whole(if lone_pits.has(place) { loss + 25.0 } else { loss })
  Record {
    readings: Readings { earlier, latest },
    plug: if latest >= 55 { :planned } else { :open },
  }
}

fn whole(loss: F64) -> Loss { loss.round().to_int_clamped(0, 100) }
