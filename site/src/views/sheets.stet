// The parts that everything printed is made of.
import ../rules/end_map { End, Spot, printed_lens }
import ../rules/job { Job }
import ../rules/layout { TubeId }
import ../rules/paper { least_paper_for, least_points }
import ../rules/plate { Plate }
import ../rules/review { Review }
import ../rules/survey { Tube }
import ./format
import ./tubesheet { Tubesheet }

// A set of sheets. On paper, the tag and any notice head each of its pages.
pub view Sheets(job: Job, tubes: List<Tube>, notice: Str = "", children: view(), ...div) {
  live paper = least_paper_for(tubes)

  <div class="printout light" ...>
    <div class="running-head">
      <p>{job.tag}</p>
      if notice != "" { <p class="notice">{notice}</p> }
    </div>
    if @paper != :a4 {
      <p class="alert warning paper-warning" role="alert">
        "On A4, some type on these maps would be under {least_points} points, which is too small to read. Print them on {@paper.label} or larger paper, in portrait."
      </p>
    }
    children()
  </div>
}

// Each sheet starts a new page. The screen has no running head, so it shows the notice here.
pub view Sheet(title: Str, job: Job, notice: Str = "", children: view(), ...section) {
  <section class="sheet" ...>
    if notice != "" { <p class="notice">{notice}</p> }
    <TitleBlock title={title} job={job}/>
    children()
  </section>
}

// A map of one end. `remark` follows the words on how to read it, and `children` go below it.
pub view MapSheet(
  title: Str,
  job: Job,
  review: Review,
  end: End,
  spots: List<Spot>,
  to_probe: Set<TubeId> = Set(),
  notice: Str = "",
  remark: view(),
  children: view(),
  ...section,
) {
  live plate = Plate.around(spots.map(spot => spot.tube))

  <Sheet title={title} job={job} notice={notice} ...>
    <p class="bearings">
      "Drawn as you face the {end.name} tubesheet. Rows count from the top, and "
      <b>"tubes count from the {end.first_tube_side}"</b>
      ". Each plug shows its row over its tube."
      remark()
    </p>
    <Tubesheet
      role="img"
      aria-label={title}
      job={job}
      plate={@plate}
      spots={spots}
      passes={review.passes}
      end={end}
      lens={printed_lens}
      to_probe={to_probe}
    />
    children()
  </Sheet>
}

view TitleBlock(title: Str, job: Job) {
  <header class="title-block">
    <div><h2>{title}</h2><p><b>{job.tag}</b> " {job.service}"</p></div>
    <p>
      "Inspected {format.day(job.schedule.earlier)} and {format.day(job.schedule.latest)}"
      <br/>
      "To run until {format.day(job.schedule.shutdown)}"
      <br/>
      "Limits: {job.limits.wall_loss}% wall loss, {job.limits.velocity} m/s"
    </p>
  </header>
}
