import widgets/dialog
import widgets/toasts
import widgets/tooltips
import ./views/cluster_list { ClusterList }
import ./views/probe_list { ProbeList }
import ./views/tube_table { TubeTable }
import ./commands
import ./presses
import ./views/help { HelpDialog }
import ./viewpoint
import ./workspace
import ./views/printout { Printout }
import ./views/probe_sheet { ProbeSheet }
import ./views/sidebar { Sidebar }
import ./views/stage { Stage }
import ./views/top_bar { TopBar }

view Page() {
  <div
    class="app"
    id="top"
    on.mount={presses.listen()}
    on.keydown={commands.press(event)}
    class.previewing={viewpoint.is_previewing}
  >
    <TopBar/>
    <main class="workbench">
      <Stage/>
      <Sidebar/>
      <ProbeList/>
      <TubeTable/>
      <ClusterList/>
    </main>
    (job, tubes, review) = (workspace.saved_job, workspace.saved_tubes, workspace.saved_review)
    if viewpoint.preview == :probe_sheet {
      <ProbeSheet job={job} tubes={tubes} review={review} end={viewpoint.end}/>
    } else {
      // This is drawn even without its preview, so the browser's own Print command gives it too.
      <Printout job={job} tubes={tubes} review={review} accepter={workspace.saved_accepter}/>
    }
    if commands.shows_help { <HelpDialog on.close={commands.set_help(false)}/> }
    <dialog.ConfirmDialog/>
    <toasts.ToastList/>
    <tooltips.Tooltips/>
  </div>
}
