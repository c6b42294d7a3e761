// Says whether the plan is ready, and what stands in its way.
import icons { Icon }
import ../rules/review { Concern, Review }

// `remedy` draws a button under a concern.
pub view Findings(review: Review, remedy: view(Concern)) {
  <section class="findings" class.ready={review.is_ready()}>
    if review.is_ready() {
      <h2><Icon name={icons.circle_check}/>"This plan passes every check"</h2>
      <p>"Each open tube was inspected and should last, and every limit is met."</p>
    } else {
      <h2><Icon name={icons.triangle_alert}/>"This plan isn’t ready"</h2>
      <ul>
        for i, concern in review.concerns() key i {
          <li><span>{concern.sentence()}</span> remedy(concern)</li>
        }
      </ul>
    }
  </section>
}
