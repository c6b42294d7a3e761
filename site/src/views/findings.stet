// Says whether the plan is ready or accepted on a sample, and what stands in its way.
import icons { Icon }
import ../rules/review { Concern, Review }
import ./format

// `remedy` draws a button under a concern.
pub view Findings(review: Review, accepter: Text?, remedy: view(Concern)) {
  <section class="findings" class.ready={review.is_ready()} class.accepted={accepter is not none}>
    if review.is_ready() {
      <h2><Icon name={icons.circle_check}/>"This plan passes every check"</h2>
      <p>"Each open tube was inspected and should last, and every limit is met."</p>
    } else if accepter is some(name) {
      <h2><Icon name={icons.signature}/>{format.accepted_by(name)}</h2>
      <p>{format.in_doubt(review.bundle.uninspected)}</p>
    } else {
      <h2><Icon name={icons.triangle_alert}/>"This plan isn’t ready"</h2>
      <ul>
        for i, concern in review.concerns() key i {
          <li><span>{concern.sentence()}</span> remedy(concern)</li>
        }
      </ul>
    }
  </section>
}
