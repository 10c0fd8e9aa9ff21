// Finds the edges that keep a graph from being a tree, connected, simple or acyclic.
import graph { Graph, UnionFind }
import ./number { Number }
import ./sequences { Clash }

// The vertices are renumbered from 0 as they appear, since a test's own numbers may be huge.
pub type Edges {
  ids: Map<Number, Size> = Map(),
  ends: List<(Size, Size)> = [],
  // The edges in the test's own numbers, which are what the claims below are about.
  pub readonly added: ProofOnly<List<(Number, Number)>> = proof_only([]),
}
  claim every _, id in @ids { id < @ids.size }
  claim every a, id in @ids {
    every b, other in @ids { a == b or id != other }
  }
  claim every vertex: Number { @ids.has(vertex) == has_vertex(@added, vertex) }
  claim @ends.size == @added.size and every at, (from, to) in @added {
    @ids.get(from) == @ends[at].0 and @ids.get(to) == @ends[at].1
  }
  claim if @ends.first() is some((first, _)) { first == 0 } else { @ids.size == 0 }

pub spec fn has_vertex(edges: [(Number, Number)], vertex: Number) -> Bool {
  any (from, to) in edges { from == vertex or to == vertex }
}

pub spec fn is_same_edge(a: (Number, Number), b: (Number, Number)) -> Bool {
  a == b or a == (b.1, b.0)
}

// Some path leads from `a` to `b`. It either does without the last edge, or takes it one way.
pub spec fn are_joined(edges: [(Number, Number)], a: Number, b: Number) -> Bool {
  (from, to) = edges.last() else return a == b
  rest = edges[..edges.size - 1]
  are_joined(rest, a, b)
    or (are_joined(rest, a, from) and are_joined(rest, to, b))
    or (are_joined(rest, a, to) and are_joined(rest, from, b))
}

// The sets are the parts that the first `count` edges make.
spec fn Edges.has_parts(self, parts: UnionFind, count: Int) -> Bool {
  0 <= count <= @added.size and every a, id in @ids {
    every b, other in @ids {
      (parts.smallest_in_set(id) == parts.smallest_in_set(other))
        == are_joined(@added[..count], a, b)
    }
  }
}

pub fn Edges.new() -> Edges { Edges {} }

pub fn Edges.add(edit self, from: Number, to: Number) {
  claim @added == old @added + [(from, to)]

  from_id = id_of(edit @ids, from)
  to_id = id_of(edit @ids, to)
  @ends.push((from_id, to_id))
  @added = proof_only(@added + [(from, to)])
}

fn id_of(edit ids: Map<Number, Size>, vertex: Number) -> Size {
  next = ids.size
  ids.get_or_insert(vertex, next)
}

// Returns each edge whose ends are already joined by the edges before it.
pub fn Edges.closing_edges(self) -> List<Size> {
  claim every index in result { index < @added.size }
  claim every index, (from, to) in @added {
    result.has(index) == are_joined(@added[..index], from, to)
  }

  var parts = UnionFind.new(), closing = List<Size>()
  for index, (from, to) in @ends {
    invariant @has_parts(parts, index)
    invariant every found in closing { found < index }
    invariant every at in 0..index {
      closing.has(at) == are_joined(@added[..at], @added[at].0, @added[at].1)
    }

    if not parts.union(from, to) { closing.push(index) }
  }

  closing
}

// Returns the earlier edges that one of the `closing_edges` makes a cycle with.
pub fn Edges.cycle_closed_by(self, closing: Size) -> List<Size> {
  (from, to) = @ends[closing]
  if from == to { return [] }
  arcs = @ends[..closing] + @ends[..closing].map(((a, b)) => (b, a))
  path =
    @as_graph(arcs).shortest_path(from, vertex => vertex == to) else panic("its ends are joined")
  arcs_along(arcs, path).map(arc => arc % closing)
}

// Returns the edges of a cycle that follows their directions, in the order they were added.
pub fn Edges.directed_cycle(self) -> List<Size>? {
  _ = @as_graph(@ends).reverse_toposort() catch cycle {
    vertices = cycle.nodes.map(node => Int(node))
    return arcs_along(@ends, vertices + [vertices[0]]).sorted()
  }

  none
}

fn Edges.as_graph(self, arcs: [(Size, Size)]) -> Graph {
  Graph.from_edges(@ids.size, arcs.map(((a, b)) => (Int(a), Int(b))))
    else panic("it has under 2^30 edges")
}

// Returns the first arc for each step of a path.
fn arcs_along(arcs: [(Size, Size)], path: [Int]) -> List<Size> {
  var steps = Set<(Int, Int)>(), found = List<Size>()
  for at in 1..path.size { _ = steps.add((path[at - 1], path[at])) }
  for index, (from, to) in arcs {
    if steps.swap_remove((from, to)) { found.push(index) }
  }

  found
}

// Returns the first vertex of a range that no edge has.
pub fn Edges.untouched_vertex(self, low: Number, high: Number) -> Number? {
  claim if result is some(found) {
    low.value() <= found.value() <= high.value() and not has_vertex(@added, found)
  }

  claim every other: Number {
    if result is none and low.value() <= other.value() <= high.value() { has_vertex(@added, other) }
  }

  var vertex = low
  while @ids.has(vertex) {
    invariant every other: Number {
      if low.value() <= other.value() < vertex.value() { @ids.has(other) }
    }

    prove every other: Number {
      if other.value() == vertex.value() { other == vertex }
    } by {
      other.equals_by_value(vertex)
    }

    vertex = vertex.plus(:small(1))
  }

  if vertex.compare(high) <= 0 { vertex } else { none }
}

// Returns the first edge that no path joins to edge 0.
pub fn Edges.detached_edge(self) -> Size? {
  claim if result is some(index) {
    index < @added.size and not are_joined(@added, @added[0].0, @added[index].0)
  }

  claim if result is none {
    every (from, _) in @added { are_joined(@added, @added[0].0, from) }
  }

  var parts = UnionFind.new()
  for index, (from, to) in @ends {
    invariant @has_parts(parts, index), parts.smallest_in_set(0) == 0

    _ = parts.union(from, to)
  }

  for index, (from, _) in @ends {
    invariant every at in 0..@ends.size {
      (parts.smallest_in_set(@ends[at].0) == 0) == are_joined(@added, @added[0].0, @added[at].0)
    }

    if parts.find(from) != 0 { return index }
  }

  none
}

pub fn Edges.loops(self) -> List<Size> {
  claim every index in result { index < @added.size }
  claim every index, (from, to) in @added { result.has(index) == (from == to) }

  var found = List<Size>()
  for index, (from, to) in @ends {
    if from == to { found.push(index) }
  }

  found
}

// Returns the edges that repeat an earlier one, in either direction.
pub fn Edges.parallel_edges(self) -> List<Clash> {
  claim every clash in result {
    clash.earlier < clash.later < @added.size
      and is_same_edge(@added[clash.earlier], @added[clash.later])
  }

  claim if result.is_empty() {
    every later in 0..@added.size {
      every earlier in 0..later { not is_same_edge(@added[earlier], @added[later]) }
    }
  }

  sequences.duplicates(@ends.map(((from, to)) => (min(from, to), max(from, to))))
}
