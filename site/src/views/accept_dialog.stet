// The form that accepts a plan on its sample.
import widgets/dialog
import ../workspace
import ./format

pub view AcceptDialog(on.close) {
  var opened_on = workspace.saved_job
  var in_doubt = workspace.saved_review.bundle.uninspected
  var name = ""
  var problem: Text? = none

  fn submit() {
    workspace.accept_sample(@opened_on, @name) catch refusal {
      @problem = refusal.message
      return
    }

    on.close()
  }

  <dialog.AlertDialog aria-label="Accept this sample?" on.close={on.close()}>
    <form on.submit={submit()} on.input={@problem = none}>
      <h2>"Accept this sample?"</h2>
      <p class="muted">
        "{format.in_doubt(@in_doubt)} The list and both maps will say so, with your name. Any change to a reading, an obstruction, a plug or the setup withdraws the acceptance."
      </p>
      <label>"Accepted by" <input autofocus value={edit @name}/></label>
      if @problem is some(problem) { <p class="danger" role="alert">{problem}</p> }
      <footer>
        <button type="button" on.click={on.close()}>"Cancel"</button>
        <button class="primary">"Accept"</button>
      </footer>
    </form>
  </dialog.AlertDialog>
}
