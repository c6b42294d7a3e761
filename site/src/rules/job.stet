// A job is all that's known about one exchanger. It's what gets saved, and what Undo restores.
// This file has its types, and each part has one way to change it.
import fields
import json { Json }
import time { Date }
import ./layout { Layout, TubeId }
import ./wear {
  FirstReadings, Inspection, Loss, LossLimit, Readings, Schedule, Verdict, deeper_of, is_at_least,
  rate_of, trend_of, verdict_of,
}

part job/marks, job/revision, job/rollover

pub type Tenths = Decimal(1)
pub type Hundredths = Decimal(2)

pub type Share = Tenths where 0 <= it <= 100, "Enter a percentage from 0 to 100."
pub type Quantity = Hundredths where it > 0, "Enter a number above zero."
pub type LeastProbed = Int where 1 <= it <= 100, "Enter a whole percentage from 1 to 100."

pub table Plug | label: Str {
  open         | "Open"
  planned      | "Plug now"
  existing     | "Plugged before"
}

Plug is Json
pub Plug is fields.Fields

pub data Record { readings: Readings = Readings {}, plug: Plug = :open }
Record is Json

pub data Limits {
  wall_loss: LossLimit = 50,
  // The most that may be plugged, as a percentage of one pass's tubes and of all the tubes.
  per_pass: Share = 15,
  bundle: Share = 10,
  // In meters a second.
  velocity: Quantity = 2.4,
  // The coverage that each pass has to reach, as a percentage.
  least_probed: LeastProbed = 100,
}

Limits is Json

// The flow is in cubic meters an hour, and the tubes' inside diameter is in millimeters.
pub data TubeSide { flow: Quantity, bore: Quantity }
TubeSide is Json

// Who accepted the plan on a sample, and a digest of that plan. Only `accepted_by` can say whether
// it still stands.
pub data Acceptance { name: Text = "", digest: Text = "" }
Acceptance is Json

pub data Job {
  tag: Text,
  service: Text = "",
  layout: Layout,
  schedule: Schedule,
  limits: Limits = Limits {},
  first_readings: FirstReadings = :since_earlier,
  tube_side: TubeSide,
  records: Map<TubeId, Record> = Map(),
  acceptance: Acceptance? = none,
}
  // A plug on a tube that the layout doesn't have would be on neither map.
  where records.all((id, record) => layout.has(id) and record.readings.fit(schedule))

Job is Json

pub fn Job.record(self, id: TubeId) -> Record { @records.get(id) else Record {} }

pub fn Job.verdict_on(self, readings: Readings) -> Verdict {
  verdict_of(readings, @schedule, @first_readings, @limits.wall_loss)
}

// The job without its readings, its plugs and any acceptance.
pub fn Job.setup(self) -> Job { Job { ..self, records: Map(), acceptance: none } }

pub fn Job.has_same_setup(self, other: Job) -> Bool { @setup() == other.setup() }
