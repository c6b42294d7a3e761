// The patches of damage that are outlined on the map.
import ../rules/clusters { Cluster, least_cluster_size }
import ../viewpoint
import ../workspace
import ./tube_numbers { TubeNumbers }

pub view ClusterList() {
  <section class="clusters">
    <h2>"Damage clusters"</h2>
    <p class="muted">
      "A cluster is {least_cluster_size} or more touching tubes that need watching, won’t last or were plugged before. It suggests a shared cause."
    </p>
    if workspace.clusters.is_empty() {
      <p>"There are none among the tubes that have been measured."</p>
    }
    for cluster in workspace.clusters { <ClusterCard cluster={cluster}/> }
  </section>
}

view ClusterCard(cluster: Cluster) {
  passes = cluster.passes()

  <article>
    <header>
      <h3>
        "{cluster.name()}: {cluster.tubes.size} tubes in "
        if passes.size == 1 { "pass " } else { "passes " }
        {passes.map(pass => "{pass}").join(", ")}
      </h3>
      <button class="small" aria-label="Show {cluster.name()}" on.click={show(cluster)}>
        "Show"
      </button>
    </header>
    <p>
      "Around {cluster.middle().id.label()}, with {cluster.tubes.count(tube => tube.is_plugged())} plugged "
      "and {cluster.tubes.count(tube => tube.is_open_but_condemned())} open that won’t last."
    </p>
    if not cluster.unknown_neighbors.is_empty() {
      <p class="probe">
        "Touching it but not inspected: " <TubeNumbers tubes={cluster.unknown_neighbors}/> "."
      </p>
    }
  </article>
}

fn show(cluster: Cluster) {
  viewpoint.show_layer(:plan)
  viewpoint.bring_into_view(cluster.middle().id)
}
