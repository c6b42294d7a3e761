// The exchanger's name, and the commands that act on the whole job.
import icons { Icon }
import ../viewpoint
import ../workspace

pub view TopBar() {
  <header class="top-bar">
    <hgroup><h1>{workspace.job.tag}</h1><p>{workspace.job.service}</p></hgroup>
    if viewpoint.is_previewing {
      <button class="ghost" on.click={viewpoint.set_previewing(false)}>
        <Icon name={icons.arrow_left}/>"Back to the map"
      </button>
      <button class="primary" autofocus on.click={Window.print()}>
        <Icon name={icons.printer}/>"Print"
      </button>
    } else {
      <UndoButtons/>
      <button class="primary" on.click={viewpoint.set_previewing(true)}>
        <Icon name={icons.printer}/>"List and maps"
      </button>
    }
  </header>
}

view UndoButtons() {
  <button
    class="ghost icon"
    aria-label="Undo"
    data-tip="Undo"
    disabled={not workspace.can_undo}
    on.click={workspace.undo_change()}
  >
    <Icon name={icons.undo_2}/>
  </button>
  <button
    class="ghost icon"
    aria-label="Redo"
    data-tip="Redo"
    disabled={not workspace.can_redo}
    on.click={workspace.redo_change()}
  >
    <Icon name={icons.redo_2}/>
  </button>
}
