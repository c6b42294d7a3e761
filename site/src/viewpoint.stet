// How the person is looking at the bundle. None of this is saved.
import time { Date }
import ./rules/clusters { Cluster }
import ./rules/end_map { End }
import ./rules/layout { Point, TubeId }
import ./rules/picking { step_from }
import ./rules/survey { Tube }
import ./rules/lens { Lens }
import ./workspace

pub table Layer | label: Str {
  earlier       | "Earlier inspection"
  latest        | "Latest inspection"
  forecast      | "Wear forecast"
  plan          | "Plugging plan"
}

pub type Printable = list_and_maps | probe_sheet

pub var layer = Layer.forecast
pub var end = End.front
pub var preview: Printable? = none
pub live is_previewing = @preview is not none

// The map zooms back out whenever this changes.
pub var reframings = 0

var selected_id: TubeId? = none
pub live selected: Tube? = workspace.tubes.first_where(tube => @selected_id == tube.id)

// How far the forecast has been moved from the next shutdown.
var months_off = 0

live schedule = workspace.job.schedule
pub live months_in_run = (@schedule.shutdown.day_number() - @schedule.latest.day_number()) / 30 + 1
pub live months_past_shutdown = @months_off.clamp(-@months_in_run, @months_in_run)

pub live forecast_date: Date = {
  moved = @schedule.shutdown.plus_months(@months_past_shutdown) else @schedule.shutdown
  if moved < @schedule.latest { @schedule.latest } else { moved }
}

pub live lens: Lens = match @layer {
  :earlier => :measured(:earlier)
  :latest => :measured(:latest)
  :forecast => :projected(@schedule.age_on(@forecast_date))
  :plan => :plan
}

// Clusters come from the forecast, so they aren't drawn over bare readings.
pub live clusters: List<Cluster> = if @lens is :measured(_) { [] } else { workspace.clusters }

// The tubes that are marked to probe, which is only on the latest inspection's map.
pub live to_probe: Set<TubeId> = if @layer == :latest {
  Set.of(workspace.review.to_probe.map(probe => probe.id))
} else {
  Set()
}

pub fn show_layer(chosen: Layer) { @layer = chosen }
pub fn face(chosen: End) { @end = chosen }
pub fn show_preview(chosen: Printable?) { @preview = chosen }
pub fn select(id: TubeId?) { @selected_id = id }
pub fn move_forecast(months: Int) { @months_off = months }

// The direction is as it's seen on the screen, from whichever end.
pub fn step(direction: Point) {
  from = @selected else return select(workspace.tubes[0].id)
  if step_from(workspace.tubes, from, @end.seen(direction)) is some(next) { select(next.id) }
}

// Forgets how the last job was being looked at.
pub fn start_afresh(first_layer: Layer) {
  (@layer, @end, @selected_id, @months_off) = (first_layer, :front, none, 0)
  @reframings += 1
}

pub fn bring_into_view(id: TubeId) {
  @selected_id = id
  @reframings += 1
  Window.scroll_to("top")
}
