import ./views/stage { Stage }
import ./workspace

view Page() {
  <div class="app">
    <header class="top-bar">
      <hgroup><h1>{workspace.job.tag}</h1><p>{workspace.job.service}</p></hgroup>
    </header>
    <main class="workbench"><Stage/></main>
  </div>
}
