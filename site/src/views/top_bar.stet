// The exchanger's name, and the commands that act on the whole job.
import icons { Icon }
import widgets/menus
import ../viewpoint
import ../workspace
import ./import_dialog { ImportDialog }
import ./setup { SetupDialog }

type Form = setup | new_job | readings

var form: Form? = none

pub view TopBar() {
  <header class="top-bar">
    <hgroup><h1>{workspace.job.tag}</h1><p>{workspace.job.service}</p></hgroup>
    if viewpoint.is_previewing {
      <button class="ghost" on.click={viewpoint.set_previewing(false)}>
        <Icon name={icons.arrow_left}/>"Back to the map"
      </button>
      <button class="primary" autofocus on.click={Window.print()}>
        <Icon name={icons.printer}/>"Print"
      </button>
    } else {
      <UndoButtons/>
      <FileMenu/>
      <button class="ghost" on.click={@form = :setup}>
        <Icon name={icons.settings_2}/>"Setup"
      </button>
      <button class="primary" on.click={viewpoint.set_previewing(true)}>
        <Icon name={icons.printer}/>"List and maps"
      </button>
    }
  </header>
  match @form {
    some(:setup) => <SetupDialog is_new={false} on.close={@form = none}/>
    some(:new_job) => <SetupDialog is_new={true} on.close={@form = none}/>
    some(:readings) => <ImportDialog on.close={@form = none}/>
    none => {}
  }
}

view FileMenu() {
  <menus.Menu class="ghost">
    view label() { <Icon name={icons.folder_open}/>"File" }
    <menus.MenuItem on.click={@form = :new_job}>"New exchanger…"</menus.MenuItem>
    <menus.MenuItem on.click={@form = :readings}>"Import readings…"</menus.MenuItem>
  </menus.Menu>
}

view UndoButtons() {
  <button
    class="ghost icon"
    aria-label="Undo"
    data-tip="Undo"
    disabled={not workspace.can_undo}
    on.click={workspace.undo_change()}
  >
    <Icon name={icons.undo_2}/>
  </button>
  <button
    class="ghost icon"
    aria-label="Redo"
    data-tip="Redo"
    disabled={not workspace.can_redo}
    on.click={workspace.redo_change()}
  >
    <Icon name={icons.redo_2}/>
  </button>
}
