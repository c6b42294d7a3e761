// One tube's readings, and the line that's projected from them.
import ../rules/survey { Tube }
import ../rules/wear { Inspection, LossLimit, Schedule }

const left = 8
const right = 352
const top = 8
const bottom = 108

// The plot is 100 units high, so each is one point of wall loss.
fn y_of(loss: Int) -> Int { bottom - loss }

fn x_of(age: Int, schedule: Schedule) -> Int {
  left + (right - left) * age / schedule.age_on(schedule.shutdown)
}

fn x_of_reading(tube: Tube, inspection: Inspection, schedule: Schedule) -> Int {
  x_of(schedule.age_on(tube.readings.date_of(inspection, schedule)), schedule)
}

// The points of a line from the new tube through each of its readings.
fn history(tube: Tube, schedule: Schedule) -> Text {
  var points = "{left},{bottom}"
  for inspection in Inspection.all {
    loss = tube.readings.at(inspection) else continue
    points.add(" {x_of_reading(tube, inspection, schedule)},{y_of(loss)}")
  }

  points
}

pub view WearChart(tube: Tube, schedule: Schedule, limit: LossLimit) {
  <svg
    class="wear-chart"
    viewBox="0 0 360 126"
    role="img"
    aria-label="Wall loss over the tube’s life"
  >
    <rect class="past-limit" x={left} y={top} width={right - left} height={y_of(limit) - top}/>
    <text x={left + 5} y={max(y_of(limit) - 5, top + 10)}>"Limit {limit}%"</text>
    <line class="axis" x1={left} x2={right} y1={bottom} y2={bottom}/>
    <text x={left} y={bottom + 15}>"New in {schedule.installed.year}"</text>
    <text x={right} y={bottom + 15} text-anchor="end">"Shutdown in {schedule.shutdown.year}"</text>
    if tube.trend is some(trend) and tube.plug != :existing {
      // The line stops where the wall runs out, which keeps its slope true.
      shutdown_age = schedule.age_on(schedule.shutdown)
      last_age = min(shutdown_age, trend.age_at_limit(100) else shutdown_age)
      <line
        class="projection"
        x1={x_of(trend.age, schedule)}
        y1={y_of(trend.loss)}
        x2={x_of(last_age, schedule)}
        y2={y_of(trend.loss_at(last_age))}
      />
    }
    <polyline class="history" points={history(tube, schedule)}/>
    for inspection in Inspection.all {
      loss = tube.readings.at(inspection) else continue
      x = x_of_reading(tube, inspection, schedule)
      <circle cx={x} cy={y_of(loss)} r="4" data-inspection={inspection.name}/>
      <text class="reading" x={x - 7} y={max(y_of(loss) - 3, top + 3)} text-anchor="end">
        "{loss}%"
      </text>
    }
  </svg>
}
