import widgets/dialog
import widgets/toasts
import widgets/tooltips
import ./views/cluster_list { ClusterList }
import ./views/probe_list { ProbeList }
import ./views/tube_table { TubeTable }
import ./commands
import ./views/help { HelpDialog }
import ./viewpoint
import ./workspace
import ./views/printout { Printout }
import ./views/sidebar { Sidebar }
import ./views/stage { Stage }
import ./views/top_bar { TopBar }

view Page() {
  <div
    class="app"
    id="top"
    on.keydown={commands.press(event)}
    class.previewing={viewpoint.is_previewing}
  >
    <TopBar/>
    <main class="workbench">
      <Stage/>
      <Sidebar/>
      <ProbeList/>
      <TubeTable/>
      <ClusterList/>
    </main>
    // This is always drawn, so the browser's own Print command gives the sheets too.
    <Printout job={workspace.saved_job} tubes={workspace.saved_tubes} review={workspace.saved_review}/>
    if commands.shows_help { <HelpDialog on.close={commands.set_help(false)}/> }
    <dialog.ConfirmDialog/>
    <toasts.ToastList/>
    <tooltips.Tooltips/>
  </div>
}
