// The exchanger's name, and the commands that act on the whole job.
import icons { Icon }
import ../workspace

pub view TopBar() {
  <header class="top-bar">
    <hgroup><h1>{workspace.job.tag}</h1><p>{workspace.job.service}</p></hgroup>
    <button
      class="ghost icon"
      aria-label="Undo"
      data-tip="Undo"
      disabled={not workspace.can_undo}
      on.click={workspace.undo_change()}
    >
      <Icon name={icons.undo_2}/>
    </button>
    <button
      class="ghost icon"
      aria-label="Redo"
      data-tip="Redo"
      disabled={not workspace.can_redo}
      on.click={workspace.redo_change()}
    >
      <Icon name={icons.redo_2}/>
    </button>
  </header>
}
