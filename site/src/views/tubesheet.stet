// Draws one end of the bundle. The screen and the printout both use this.
import ../rules/end_map { End, Spot }
import ../rules/job { Job }
import ../rules/layout { Layout, TubeId }
import ../rules/lens { Face, Lens, shade_of }
import ../rules/plate {
  Plate, flange_width, label_height, label_width, row_number_offset, tube_radius,
}
import ../rules/review { PassReview }
import ../rules/wear { LossLimit }

const bolt_count = 36

// `children` are drawn over the tubes, and `underlay` beneath them.
pub view Tubesheet(
  job: Job,
  plate: Plate,
  spots: List<Spot>,
  passes: List<PassReview>,
  end: End,
  lens: Lens,
  to_probe: Set<TubeId> = Set(),
  underlay: view(),
  children: view(),
  ...svg,
) {
  live tubes = spots.map(spot => spot.tube)

  reach = plate.reach()
  <svg class="tubesheet" viewBox="{-reach} {-reach} {2 * reach} {2 * reach}" ...>
    <Flange plate={plate}/>
    <Partitions plate={plate} layout={job.layout}/>
    underlay()
    for spot in spots key spot.tube.id {
      <TubeEnd
        spot={spot}
        face={lens.face(spot.tube, job.limits.wall_loss)}
        limit={job.limits.wall_loss}
        is_to_probe={to_probe.has(spot.tube.id)}
      />
    }
    for spot in spots.filter(it => it.tube.id.tube == 1) key spot.tube.id {
      x = spot.at.x + (if end == :front { -row_number_offset } else { row_number_offset })
      <text class="row-number" x={x} y={spot.at.y}>"{spot.tube.id.row}"</text>
    }
    for pass in passes {
      at = end.seen(plate.pass_label_at(job.layout, @tubes, pass.number))
      <g class="pass-label" class.over={pass.excess > 0} transform="translate({at.x} {at.y})">
        <rect
          x={-label_width / 2}
          y={-label_height / 2}
          width={label_width}
          height={label_height}
          rx={label_height / 2}
        />
        <text>"Pass {pass.number}"</text>
      </g>
    }
    children()
  </svg>
}

view Flange(plate: Plate) {
  <circle class="flange" r={plate.radius + flange_width}/>
  <circle class="plate" r={plate.radius}/>

  // The first bolt's place is left for the mark.
  for bolt in 1..bolt_count {
    <circle
      class="bolt"
      cy={-plate.bolt_circle()}
      r="8"
      transform="rotate({bolt * 360 / bolt_count})"
    />
  }
  <g class="top-mark" transform="translate(0 {-plate.bolt_circle()})">
    <path d="M0 -18 l8 13 h-16 z"/>
    <text y="8">"TOP"</text>
  </g>
}

view Partitions(plate: Plate, layout: Layout) {
  for row in layout.partitions {
    y = layout.partition_y(row)
    half = plate.half_width_at(y)
    <line class="partition" x1={-half} x2={half} y1={y} y2={y}/>
  }
  if layout.is_split {
    <line class="partition" y1={-plate.radius} y2={plate.radius}/>
  }
}

view TubeEnd(spot: Spot, face: Face, limit: LossLimit, is_to_probe: Bool) {
  id = spot.tube.id

  <g
    class="tube {spot.tube.plug.name} {face_class(face, limit)}"
    data-tube="{id.row}-{id.tube}"
    transform="translate({spot.at.x} {spot.at.y})"
  >
    <circle r={tube_radius}/>
    match face {
      :unknown => <text>"?"</text>
      :obstructed => <ObstructedMark/>
      :loss(loss) => <text>"{loss}"</text>
      :kept(loss) => {
        <text>"{loss}"</text>
        <KeptMark/>
      }
      :judged(verdict) => <text>{verdict.symbol}</text>
      :plug(number) => {
        <text y="-5">"{number.row}"</text>
        <text y="5.5">"{number.tube}"</text>
      }
    }
    if is_to_probe { <ProbeMark/> }
  </g>
}

// A tube to probe gets a hollow square, since a plug is drawn as a ring or a disc.
pub view ProbeMark() {
  <rect class="probe-mark" x="-11.5" y="-11.5" width="23" height="23"/>
}

// A bar across the bore, as on a "no entry" sign.
pub view ObstructedMark() {
  <rect class="obstructed-mark" x="-9" y="-3" width="18" height="6"/>
}

// A corner on a tube's rim, for a reading that's older than the map.
pub view KeptMark() {
  <path class="kept-mark" d="M2 -13 h11 v11 z"/>
}

fn face_class(face: Face, limit: LossLimit) -> HtmlName {
  match face {
    :unknown => "verdict-uninspected"
    :obstructed => "obstructed"
    :loss(loss) | :kept(loss) => "shade-{shade_of(loss, limit)}"
    :judged(verdict) => "verdict-{verdict.name}"
    :plug(_) => "plug"
  }
}
