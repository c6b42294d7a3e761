// How a cluster is drawn on the working map.
import ../rules/clusters { Cluster }
import ../viewpoint

// Wide dots merge into a blob, and narrower ones on top of them leave just its edge.
pub view ClusterOutline(cluster: Cluster) {
  centers = cluster.tubes.map(tube => viewpoint.end.seen(tube.center))
  dots = centers.map(at => "M{at.x} {at.y}h0").join("")

  <g class="cluster-outline">
    <path class="edge" d={dots}/>
    <path class="inside" d={dots}/>
  </g>
}

// The name goes just above the last tube of the cluster's top row, away from the row numbers.
pub view ClusterName(cluster: Cluster) {
  corner = cluster.tubes.last_where(tube => tube.id.row == cluster.tubes[0].id.row) else return
  at = viewpoint.end.seen(corner.center)

  <g class="map-tag cluster-name" transform="translate({at.x} {at.y - 16})">
    <rect x="-12" y="-7" width="24" height="14" rx="7"/>
    <text>{cluster.name()}</text>
  </g>
}
