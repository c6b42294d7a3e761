// Finds patches of damaged tubes. A patch points to a shared cause, such as an inlet jet or
// deposits. Those act on the shell side, so a patch may cross a pass partition.
import ./layout { Point }
import ./survey { Place, Tube, neighbor_steps }

pub const least_cluster_size = 3

// `unknown_neighbors` are the open, uninspected tubes that touch it. They're only for its
// description, and probing.stet decides which tubes to probe.
pub data Cluster { key number: Int, tubes: List<Tube>, unknown_neighbors: List<Tube> }

pub fn Cluster.name(self) -> Text { "C{@number}" }

pub fn Cluster.passes(self) -> List<Int> {
  Set.of(@tubes.map(tube => tube.pass)).into_list().sorted()
}

pub fn Cluster.middle(self) -> Tube {
  mean = Point {
    x: @tubes.sum(tube => tube.center.x) / @tubes.size,
    y: @tubes.sum(tube => tube.center.y) / @tubes.size,
  }

  @tubes.min_by(tube => tube.center.squared_distance_to(mean)) else panic("a cluster has tubes")
}

// An old plug counts, since it marks where a tube has already failed. Unlike `calls_for_probing` in
// probing.stet, this counts a tube that only its old reading condemns, and doesn't count a tube
// just for being marked to plug.
fn can_join_a_cluster(tube: Tube) -> Bool {
  tube.verdict.needs_plug or tube.verdict == :watch or tube.plug == :existing
}

// The clusters come largest first.
pub fn clusters_of(tubes: [Tube]) -> List<Cluster> {
  lattice = Lattice(tubes)
  var is_taken = List.filled(tubes.size, false)
  var patches = List<List<Int>>()
  for start, tube in tubes {
    if is_taken[start] or not can_join_a_cluster(tube) { continue }
    patch = lattice.spread_from(start, edit is_taken)
    if patch.size >= least_cluster_size { patches.push(patch) }
  }

  patches.sort_by(patch => -patch.size)
  List.filled_by(patches.size, index => lattice.cluster(index + 1, patches[index]))
}

// In here, a tube is known by its index in `tubes`.
type Lattice { tubes: [Tube], by_row_and_column: Map<Place, Int> }

fn Lattice.new(tubes: [Tube]) -> Lattice {
  var by_row_and_column = Map<Place, Int>()
  for index, tube in tubes { by_row_and_column[tube.place()] = index }
  Lattice { tubes, by_row_and_column }
}

fn Lattice.neighbors(self, index: Int) -> List<Int> {
  tube = @tubes[index]
  neighbor_steps.filter_map(step => @by_row_and_column.get(tube.place_after(step)))
}

fn Lattice.spread_from(self, start: Int, edit is_taken: List<Bool>) -> List<Int> {
  var patch = List<Int>(), waiting: List<Int> = [start]
  is_taken[start] = true
  while waiting.pop() is some(index) {
    patch.push(index)
    for next in @neighbors(index) {
      if is_taken[next] or not can_join_a_cluster(@tubes[next]) { continue }
      is_taken[next] = true
      waiting.push(next)
    }
  }

  patch.sorted()
}

fn Lattice.cluster(self, number: Int, patch: [Int]) -> Cluster {
  touching = Set.of(patch.flat_map(index => @neighbors(index))).into_list().sorted()
  Cluster {
    number,
    tubes: patch.map(index => @tubes[index]),
    unknown_neighbors: touching
      .map(index => @tubes[index])
      .filter(tube => tube.is_open_but_uninspected()),
  }
}
