import widgets/tooltips
import ./views/cluster_list { ClusterList }
import ./views/tube_table { TubeTable }
import ./views/sidebar { Sidebar }
import ./views/stage { Stage }
import ./views/top_bar { TopBar }

view Page() {
  <div class="app" id="top">
    <TopBar/>
    <main class="workbench">
      <Stage/>
      <Sidebar/>
      <TubeTable/>
      <ClusterList/>
    </main>
    <tooltips.Tooltips/>
  </div>
}
