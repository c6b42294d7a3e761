import widgets/tooltips
import ./views/sidebar { Sidebar }
import ./views/stage { Stage }
import ./views/top_bar { TopBar }

view Page() {
  <div class="app">
    <TopBar/>
    <main class="workbench">
      <Stage/>
      <Sidebar/>
    </main>
    <tooltips.Tooltips/>
  </div>
}
