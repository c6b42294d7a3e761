// The exchanger's name, and the commands that act on the whole job.
import icons { Icon }
import widgets/menus
import ../commands
import ../job_files
import ../viewpoint
import ../workspace
import ./import_dialog { ImportDialog }
import ./setup { Purpose, SetupDialog }

type Form = setup(Purpose) | readings

var form: Form? = none

pub view TopBar() {
  <header class="top-bar">
    <img src="/icon.svg" width="30" height="30" alt=""/>
    <span class="page-name">"Tube Plugging Map"</span>
    <hgroup><h1>{workspace.job.tag}</h1><p>{workspace.job.service}</p></hgroup>
    if viewpoint.is_previewing {
      <button class="ghost" on.click={viewpoint.show_preview(none)}>
        <Icon name={icons.arrow_left}/>"Back to the map"
      </button>
      if viewpoint.preview == :probe_sheet {
        <button class="ghost" on.click={job_files.export_tubes_to_probe()}>
          <Icon name={icons.download}/>"Export as CSV"
        </button>
      }
      <button class="primary" autofocus on.click={Window.print()}>
        <Icon name={icons.printer}/>"Print"
      </button>
    } else {
      <UndoButtons/>
      <button
        class="ghost icon wide-only"
        aria-label="Keys"
        data-tip="Keys"
        on.click={commands.set_help(true)}
      >
        <Icon name={icons.keyboard}/>
      </button>
      <FileMenu/>
      <button class="ghost" on.click={@form = :setup(:revise)}>
        <Icon name={icons.settings_2}/>"Setup"
      </button>
      <button class="ghost" on.click={viewpoint.show_preview(:probe_sheet)}>
        <Icon name={icons.scan_search}/>"Probe sheet"
      </button>
      <button class="primary" on.click={viewpoint.show_preview(:list_and_maps)}>
        <Icon name={icons.printer}/>"List and maps"
      </button>
    }
  </header>
  match @form {
    some(:setup(purpose)) => <SetupDialog purpose={purpose} on.close={@form = none}/>
    some(:readings) => <ImportDialog on.close={@form = none}/>
    none => {}
  }
}

view FileMenu() {
  // A new key replaces the field, so that the same file can be chosen again.
  var files_chosen = 0

  <menus.Menu class="ghost">
    view label() { <Icon name={icons.folder_open}/>"File" }
    <menus.MenuItem on.click={@form = :setup(:new_job)}>"New exchanger…"</menus.MenuItem>
    <menus.MenuItem on.click={Window.click_match("#job-file", 0)}>
      "Open a job file…"
    </menus.MenuItem>
    <menus.MenuItem on.click={job_files.open_sample()}>"Open the sample"</menus.MenuItem>
    <menus.MenuItem on.click={job_files.save_job()}>"Save job to a file"</menus.MenuItem>
    <hr/>
    <menus.MenuItem on.click={@form = :setup(:next_inspection)}>
      "Start the next inspection…"
    </menus.MenuItem>
    <menus.MenuItem on.click={@form = :readings}>"Import readings…"</menus.MenuItem>
    <menus.MenuItem on.click={job_files.export_list()}>
      "Export plugging list as CSV"
    </menus.MenuItem>
    <menus.MenuItem on.click={job_files.export_tubes_to_probe()}>
      "Export tubes to probe as CSV"
    </menus.MenuItem>
  </menus.Menu>
  <input
    type="file"
    id="job-file"
    hidden
    aria-label="Job file"
    accept=".json"
    key={@files_chosen}
    on.change={
      for file in event.files { job_files.open_file(file) }
      @files_chosen += 1
    }
  />
}

view UndoButtons() {
  <button
    class="ghost icon"
    aria-label="Undo"
    data-tip="Undo"
    disabled={not workspace.can_undo}
    on.click={workspace.undo_change()}
  >
    <Icon name={icons.undo_2}/>
  </button>
  <button
    class="ghost icon"
    aria-label="Redo"
    data-tip="Redo"
    disabled={not workspace.can_redo}
    on.click={workspace.redo_change()}
  >
    <Icon name={icons.redo_2}/>
  </button>
}
