// The capacity that each pass and the whole bundle have lost, against their limits.
import ../rules/capacity { Tally }
import ../rules/job { Share }
import ../workspace
import ./format

pub view Passes() {
  review = workspace.review
  limits = workspace.job.limits

  <section class="passes">
    <header>
      <h2>"Capacity lost"</h2>
      <small>"Limits: {limits.per_pass}% a pass, {limits.bundle}% in all"</small>
    </header>
    for pass in review.passes {
      <Gauge
        name="Pass {pass.number}"
        tally={pass.tally}
        limit={limits.per_pass}
        is_over={pass.excess > 0}
      >
        <span class.danger={review.flow is none or review.too_fast.has(pass.number)}>
          {format.velocity(review.flow, pass.number)}
        </span>
      </Gauge>
    }
    <Gauge
      name="Bundle"
      tally={review.bundle}
      limit={limits.bundle}
      is_over={review.bundle_excess > 0}
    >
      if review.flow is some(flow) { <span>"Tube friction {format.rise(flow.friction)}"</span> }
    </Gauge>
    <ul class="legend" aria-hidden="true">
      <li><i class="bar-plugged"></i>"Plugged"</li>
      <li><i class="bar-condemned"></i>"Won’t last"</li>
      <li><i class="bar-uninspected"></i>"Not inspected"</li>
      <li><i class="bar-limit"></i>"Limit"</li>
    </ul>
  </section>
}

// The bar also shows the tubes that may yet need plugs, so a breach can be seen coming.
view Gauge(name: Str, tally: Tally, limit: Share, is_over: Bool, children: view()) {
  allowance = tally.allowance(limit)
  span = max(2 * allowance + 1, tally.plugged + tally.condemned + tally.uninspected)
  per_tube = 100.0 / F64(span)

  <div class="gauge" class.over={is_over}>
    <h3>{name}</h3>
    <div
      class="bar"
      role="img"
      aria-label="Still open: {tally.condemned} that won’t last, and {tally.uninspected} not inspected"
    >
      <i class="bar-plugged" style.width="{F64(tally.plugged) * per_tube}%"></i>
      <i class="bar-condemned" style.width="{F64(tally.condemned) * per_tube}%"></i>
      <i class="bar-uninspected" style.width="{F64(tally.uninspected) * per_tube}%"></i>
      <i class="bar-limit" style.left="{F64(allowance) * per_tube}%"></i>
    </div>
    <strong>"{tally.lost()}%"</strong>
    <p>
      <span>"{tally.plugged} of {tally.tubes} plugged, {allowance} allowed"</span>
      children()
    </p>
  </div>
}
