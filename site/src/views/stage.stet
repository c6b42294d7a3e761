// The map, with the controls that choose what it shows.
import widgets/tabs
import ../rules/end_map { End }
import ../viewpoint { Layer }
import ../workspace
import ./format
import ./legend { Legend }
import ./map_frame { FramedMap }
import ./toolbox { Toolbox }

pub view Stage() {
  <section class="stage dark" aria-label="Map">
    <tabs.Tabs
      id="layers"
      aria-label="What the map shows"
      items={Layer.all}
      selected={viewpoint.layer}
      on.select={viewpoint.show_layer(value)}
    >
      view label(layer) { {layer.label} }
    </tabs.Tabs>
    <tabs.Panel id="layers" class="stage-body">
      <div class="controls">
        <Caption/>
        <Toolbox/>
        <Ends/>
      </div>
      <FramedMap key={viewpoint.reframings}/>
      <Legend
        lens={viewpoint.lens}
        limit={workspace.job.limits.wall_loss}
        has_clusters={not viewpoint.clusters.is_empty()}
        has_probes={viewpoint.layer == :latest}
        has_obstructed={
          viewpoint.layer == :latest and workspace.tubes.any(tube => tube.readings.is_obstructed)
        }
        has_kept={
          viewpoint.layer == :earlier
            and workspace.tubes.any(tube => tube.readings.kept_from is not none)
        }
      />
    </tabs.Panel>
  </section>
}

view Caption() {
  schedule = workspace.job.schedule

  <div class="caption">
    match viewpoint.lens {
      :measured(inspection) => {
        <h2>"Measured on"</h2>
        <p>{format.day(schedule.date_of(inspection))}</p>
      }
      :projected(_) => {
        <h2>"Projected to"</h2>
        <p>{format.day(viewpoint.forecast_date)}</p>
        <ForecastSlider/>
      }
      :plan => {
        <h2>"To run until"</h2>
        <p>{format.day(schedule.shutdown)}</p>
      }
    }
  </div>
}

view ForecastSlider() {
  <input
    type="range"
    aria-label="Forecast date"
    aria-valuetext={format.day(viewpoint.forecast_date)}
    min={-viewpoint.months_in_run}
    max={viewpoint.months_in_run}
    value={viewpoint.months_past_shutdown}
    on.input={viewpoint.move_forecast(value)}
  />
  if viewpoint.months_past_shutdown == 0 {
    <small>"The next shutdown"</small>
  } else {
    <small>
      <button class="link" on.click={viewpoint.move_forecast(0)}>"Back to the shutdown"</button>
    </small>
  }
}

view Ends() {
  <div class="ends">
    <h2>"Seen from"</h2>
    <div class="segmented" role="group" aria-label="Seen from">
      for end in End.all {
        <button aria-pressed={viewpoint.end == end} on.click={viewpoint.face(end)}>
          {end.label}
        </button>
      }
    </div>
    <small>"Tubes count from the {viewpoint.end.first_tube_side}."</small>
  </div>
}
