// Lists the keys.
import widgets/dialog
import widgets/shortcuts
import ../commands

pub view HelpDialog(on.close) {
  <dialog.Dialog class="stack" aria-label="Keys" on.close={on.close()}>
    <h2>"Keys"</h2>
    <p>
      "On the map, the arrows move from tube to tube, and Space uses the tool. Ctrl and the wheel zoom."
    </p>
    <shortcuts.Sheet commands={commands.all}/>
    <button on.click={on.close()}>"Close"</button>
  </dialog.Dialog>
}
