// The map that the person works on.
import ../rules/clusters { Cluster }
import ../rules/end_map { spots }
import ../rules/plate { Plate }
import ../viewpoint
import ../workspace
import ./tubesheet { Tubesheet }

live plate = Plate.around(workspace.tubes)

pub view WorkingMap() {
  <Tubesheet
    id="map"
    role="img"
    aria-label="Tube map"
    job={workspace.job}
    plate={@plate}
    spots={spots(workspace.tubes, viewpoint.end)}
    passes={workspace.review.passes}
    end={viewpoint.end}
    lens={viewpoint.lens}
  >
    view underlay() {
      if viewpoint.lens is not :measured(_) {
        for cluster in workspace.clusters { <Outline cluster={cluster}/> }
      }
    }
  </Tubesheet>
}

// Wide dots merge into a blob, and narrower ones on top of them leave just its edge.
view Outline(cluster: Cluster) {
  centers = cluster.tubes.map(tube => viewpoint.end.seen(tube.center))
  dots = centers.map(at => "M{at.x} {at.y}h0").join("")

  <g class="cluster-outline">
    <path class="edge" d={dots}/>
    <path class="inside" d={dots}/>
  </g>
}
