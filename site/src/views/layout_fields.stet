// The part of the setup form that lays out the tubes, with a sketch of the result.
import ../rules/draft { Draft }
import ../rules/layout { Corner, Layout, half_pitch }
import ../rules/round_layout { Across, Arrangement, least_across, most_across }

pub view LayoutFields(edit draft: Draft) {
  live round = @draft.as_round()
  live across: Across = @round.map(it => it.0) else 20
  live arrangement: Arrangement? = @round.map(it => it.1)

  <h3>"Tubes " <small>"as seen from the front end"</small></h3>
  <div class="layout-fields">
    <div class="field-row">
      <label>
        "Arrangement"
        <select value={@arrangement} on.change={@draft.fill_round(@across, value else return)}>
          <option value="" disabled>"As typed below"</option>
          for choice in Arrangement.all { <option value={choice.name}>{choice.label}</option> }
        </select>
      </label>
      <label>
        "Bundle size"
        <input
          type="range"
          min={least_across}
          max={most_across}
          disabled={@arrangement is none}
          value={@across}
          on.input={@draft.fill_round(value, @arrangement else return)}
        />
      </label>
      <label>
        "Pass 1 is at the"
        <select value={edit @draft.first_pass}>
          for corner in Corner.all { <option value={corner.name}>{corner.label}</option> }
        </select>
      </label>
    </div>
    <label>
      "Tubes in each row"
      <textarea aria-label="Tubes in each row" rows="2" value={edit @draft.rows}></textarea>
      <small>"Match these to the drawing, from the top row down, with / at each partition."</small>
    </label>
    <label>
      <input type="checkbox" checked={edit @draft.is_split}/>"A vertical partition halves every row"
    </label>
    <figure>
      match preview_of(@draft) {
        :sketch(layout) => <Sketch layout={layout}/>
        :refusal(message) => <figcaption class="danger">{message}</figcaption>
      }
    </figure>
  </div>
}

type Preview = sketch(Layout) | refusal(Text)

fn preview_of(draft: Draft) -> Preview {
  :sketch(draft.layout() catch problem { return :refusal(problem.message) })
}

view Sketch(layout: Layout) {
  ids = layout.ids()
  centers = ids.map(id => layout.center_of(id))
  reach = (centers.map(at => max(at.x.abs(), at.y.abs())).max() else 0) + half_pitch

  <svg viewBox="{-reach} {-reach} {2 * reach} {2 * reach}" aria-hidden="true">
    for pass in 1..=layout.pass_count() {
      own = ids.filter(id => layout.pass_of(id) == pass).map(id => layout.center_of(id))
      <path class.even={pass % 2 == 0} d={own.map(at => "M{at.x} {at.y}h0").join("")}/>
      <text
        x={own.sum(at => at.x) / own.size}
        y={own.sum(at => at.y) / own.size}
        font-size={reach / 3}
      >
        "{pass}"
      </text>
    }
  </svg>
  <figcaption>
    "{ids.size.with_noun("tube", "tubes")} in {layout.pass_count().with_noun("pass", "passes")}"
  </figcaption>
}
