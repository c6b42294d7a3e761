// The key to a map's colors and symbols.
import ../rules/job { Plug }
import ../rules/lens { Lens, shades }
import ../rules/wear { LossLimit, Verdict }
import ./tubesheet { KeptMark, ObstructedMark, ProbeMark }

pub view Legend(
  lens: Lens,
  limit: LossLimit,
  has_clusters: Bool = false,
  has_kept: Bool = false,
  has_obstructed: Bool = false,
  has_probes: Bool = false,
  planned_label: Str = Plug.planned.label,
) {
  <ul class="legend" aria-label="Key">
    if lens is :plan {
      for verdict in [Verdict.sound, :watch, :failing, :spent] {
        <li><Swatch class="verdict-{verdict.name}" symbol={verdict.symbol}/>{verdict.label}</li>
      }
    } else {
      <li>
        "0"
        <span class="ramp">
          for shade in 0..=shades { <i class="shade-{shade}"></i> }
        </span>
        "{limit}% wall loss, the limit"
      </li>
    }
    if has_kept {
      <li><Swatch class="shade-2"><KeptMark/></Swatch>"Older reading"</li>
    }
    <li><Swatch class="verdict-uninspected" symbol="?"/>"Not inspected"</li>
    if has_obstructed {
      <li><Swatch class="obstructed"><ObstructedMark/></Swatch>"Obstructed"</li>
    }
    if has_probes {
      <li><Swatch class="verdict-uninspected" symbol="?"><ProbeMark/></Swatch>"To probe"</li>
    }
    for (plug, label) in [(Plug.planned, planned_label), (Plug.existing, Plug.existing.label)]
        key plug {
      <li><Swatch class="{plug.name}" class.plug={lens is not :measured(_)}/>{label}</li>
    }
    if has_clusters { <li><Swatch class="cluster-key"/>"Cluster"</li> }
  </ul>
}

view Swatch(symbol: Str = "", children: view(), ...svg) {
  <svg class="tube swatch" viewBox="-15 -15 30 30" aria-hidden="true" ...>
    <circle r="13"/>
    <text>{symbol}</text>
    children()
  </svg>
}
