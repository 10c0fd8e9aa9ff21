// Finds the edges that keep a graph from being a tree, connected, simple or acyclic.
import graph { Graph, UnionFind }
import ./number { Number }
import ./sequences { Clash }

// The vertices are renumbered from 0 as they appear, since a test's own numbers may be huge.
pub type Edges { ids: Map<Number, Size> = Map(), ends: List<(Size, Size)> = [] }

pub fn Edges.new() -> Edges { Edges {} }

pub fn Edges.add(edit self, from: Number, to: Number) {
  from_id = @id_of(from)
  to_id = @id_of(to)
  @ends.push((from_id, to_id))
}

fn Edges.id_of(edit self, vertex: Number) -> Size {
  next = @ids.size
  @ids.get_or_insert(vertex, next)
}

// Returns each edge whose ends are already joined by the edges before it.
pub fn Edges.closing_edges(self) -> List<Size> {
  var parts = UnionFind.new(), closing = List<Size>()
  for index, (from, to) in @ends {
    if not parts.union(from, to) { closing.push(index) }
  }

  closing
}

// Returns the earlier edges that one of the `closing_edges` makes a cycle with.
pub fn Edges.cycle_closed_by(self, closing: Size) -> List<Size> {
  (from, to) = @ends[closing]
  if from == to { return [] }
  arcs = @ends[..closing] + @ends[..closing].map(((a, b)) => (b, a))
  path =
    @as_graph(arcs).shortest_path(from, vertex => vertex == to) else panic("its ends are joined")
  arcs_along(arcs, path).map(arc => arc % closing)
}

// Returns the edges of a cycle that follows their directions, in the order they were added.
pub fn Edges.directed_cycle(self) -> List<Size>? {
  _ = @as_graph(@ends).reverse_toposort() catch cycle {
    vertices = cycle.nodes.map(node => Int(node))
    return arcs_along(@ends, vertices + [vertices[0]]).sorted()
  }

  none
}

fn Edges.as_graph(self, arcs: [(Size, Size)]) -> Graph {
  Graph.from_edges(@ids.size, arcs.map(((a, b)) => (Int(a), Int(b))))
    else panic("it has under 2^30 edges")
}

// Returns the first arc for each step of a path.
fn arcs_along(arcs: [(Size, Size)], path: [Int]) -> List<Size> {
  var steps = Set<(Int, Int)>(), found = List<Size>()
  for at in 1..path.size { _ = steps.add((path[at - 1], path[at])) }
  for index, (from, to) in arcs {
    if steps.swap_remove((from, to)) { found.push(index) }
  }

  found
}

// Returns the first vertex of a range that no edge has.
pub fn Edges.untouched_vertex(self, low: Number, high: Number) -> Number? {
  var vertex = low
  while @ids.has(vertex) { vertex = vertex.plus(:small(1)) }
  if vertex.compare(high) <= 0 { vertex } else { none }
}

// Returns the first edge that no path joins to edge 0.
pub fn Edges.detached_edge(self) -> Size? {
  var parts = UnionFind.new()
  for (from, to) in @ends { _ = parts.union(from, to) }
  @ends.find_where(((from, _)) => parts.find(from) != 0)
}

pub fn Edges.loops(self) -> List<Size> {
  var found = List<Size>()
  for index, (from, to) in @ends {
    if from == to { found.push(index) }
  }

  found
}

// Returns the edges that repeat an earlier one, in either direction.
pub fn Edges.parallel_edges(self) -> List<Clash> {
  sequences.duplicates(@ends.map(((from, to)) => (min(from, to), max(from, to))))
}
