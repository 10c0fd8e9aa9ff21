// These compare each search with a slow one, on graphs of five vertices.
type Vertex = u8 where it < 5
type Edge = (Vertex, Vertex)

fn built(list: [Edge]) -> Edges {
  var edges = Edges.new()
  for (from, to) in list { edges.add(:small(from), :small(to)) }
  edges
}

fn has_path(list: [Edge], start: Vertex, goal: Vertex, is_directed: Bool = false) -> Bool {
  var is_reached = [false; 5]
  is_reached[start] = true
  for _ in 0..5 {
    for (from, to) in list {
      if is_reached[from] { is_reached[to] = true }
      if is_reached[to] and not is_directed { is_reached[from] = true }
    }
  }

  is_reached[goal]
}

// Without any one of its edges, a cycle is a path between that edge's ends.
fn is_cycle(list: [Edge], cycle: [Size], is_directed: Bool) -> Bool {
  not cycle.is_empty() and cycle.all(left_out => {
    rest = cycle.filter(index => index != left_out).map(index => list[index])
    has_path(rest, list[left_out].1, list[left_out].0, is_directed)
  })
}

test "an edge is blamed just if it closes a cycle, and that cycle is found" (list: List<Edge>) {
  edges = built(list)
  closing = edges.closing_edges()
  for index, (from, to) in list {
    expect closing.has(index) == has_path(list[..index], from, to)
  }

  for index in closing {
    expect is_cycle(list, edges.cycle_closed_by(index) + [index], is_directed: false)
  }
}

test "a directed cycle is found just if there is one" (list: List<Edge>) {
  cycle = built(list).directed_cycle()
  expect (cycle is not none)
    == list.any(((from, to)) => has_path(list, to, from, is_directed: true))
  if cycle is some(edges) { expect is_cycle(list, edges, is_directed: true) }
}

test "a detached edge has no path to the first" (list: List<Edge>) {
  expect built(list).detached_edge()
    == list.find_where(((from, _)) => not has_path(list, list[0].0, from))
}

test "the untouched vertex is the first in its range that no edge has" (list: List<Edge>) {
  edges = built(list)
  for low in -1..=5 {
    for high in low - 1..=6 {
      vertices = List.filled_by(high - low + 1, at => low + at)
      first = vertices.first_where(
        vertex => list.all(((from, to)) => Int(from) != vertex and Int(to) != vertex)
      )
      expect edges.untouched_vertex(:small(low), :small(high))
        == first.map(vertex => Number.small(vertex))
    }
  }
}

test "the search for an untouched vertex goes past a machine word" {
  largest = Number.small(Int.max_value())
  var edges = Edges.new()
  edges.add(largest.plus(:small(1)), largest)
  expect edges.untouched_vertex(largest, largest.plus(:small(1))) is none
  expect edges.untouched_vertex(largest, largest.plus(:small(9))) == largest.plus(:small(2))
}

test "each loop is found, and each repeated edge with its first appearance" (list: List<Edge>) {
  var loops = List<Size>(), repeats = List<Clash>()
  for later, (from, to) in list {
    if from == to { loops.push(later) }
    if list[..later].find_where(edge => edge == (from, to) or edge == (to, from)) is some(earlier) {
      repeats.push(Clash { earlier, later })
    }
  }

  expect built(list).loops() == loops and built(list).parallel_edges() == repeats
}
