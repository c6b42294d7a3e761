import ./fixtures { id, measure, sound_job }
import ./layout { Layout, TubeId }
import ./survey { tubes_of }

fn ids(tubes: [Tube]) -> List<TubeId> { tubes.map(tube => tube.id) }

test "three damaged tubes that touch are a cluster, even across a partition" {
  var job = sound_job()
  measure(edit job, [id(1, 1), id(2, 1)], 10, 30)
  expect clusters_of(tubes_of(job)).is_empty()

  job.mark([id(3, 3)], :plug(:existing))
  measure(edit job, [id(1, 2), id(1, 3)], none, none)
  [cluster] = clusters_of(tubes_of(job)) else panic("there should be one cluster")
  expect ids(cluster.tubes) == [id(1, 1), id(2, 1), id(3, 3)]
  expect cluster.passes() == [1, 2]
  expect ids(cluster.unknown_neighbors) == [id(1, 2)]
}

// Neighbors are 30 units apart, or up to 44 across a lane, and the next nearest are 52.
fn are_near(a: Tube, b: Tube) -> Bool {
  (a.center.x - b.center.x).pow(2) + (a.center.y - b.center.y).pow(2) <= 45 * 45
}

fn patch_by_distance(start: Tube, damaged: [Tube]) -> List<TubeId> {
  var patch: List<Tube> = [start]
  for _ in damaged {
    patch = damaged.filter(tube => patch.any(other => are_near(tube, other)))
  }

  ids(patch)
}

test "clusters match a slow search by distance" (is_worn: [Bool; 22], is_split: Bool) {
  var job = sound_job().with_layout(Layout { rows: [4, 6, 7, 5], partitions: [2], is_split })
  for index, tube in job.layout.ids() {
    if is_worn[index] { measure(edit job, [tube], 20, 30) }
  }

  tubes = tubes_of(job)
  damaged = tubes.filter(tube => tube.readings.latest == 30)
  patches = Set.of(damaged.map(tube => patch_by_distance(tube, damaged))).into_list()
  expected = patches.filter(patch => patch.size >= 3).sorted_by(patch => -patch.size)
  expect clusters_of(tubes).map(cluster => ids(cluster.tubes)) == expected
}
