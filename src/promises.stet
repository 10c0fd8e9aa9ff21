// Finds the values that break a promise.
//
// A value that couldn't be read is left out. It has a problem of its own, so the test is invalid
// whatever is found here.
import ./format { Comparison, Promise, Shape, Vertices }
import ./graphs { Edges }
import ./limits
import ./number { Number }
import ./reading { Problem, Reading, Span, Value, excerpt }
import ./sequences

// A promise covers what has been read so far in one pass. For a kind's values that's one line,
// since a pass reads each rule once. `start` is where to mark a breach that no value can be blamed
// for.
pub data Scope { pass: Size, start: Span }

pub fn breaches(promise: Promise, reading: Reading, text: [u8], scope: Scope) -> List<Problem> {
  pass = scope.pass
  match promise.kind {
    :distinct(columns) =>
      repeated_rows(promise, columns.map(column => reading.values_in(column, pass)), text)
    :ordered(column, is_strict) =>
      out_of_order(promise, reading.values_in(column, pass), is_strict, text)
    :graph(from_column, to_column, shape) => {
      (from, to) = (reading.values_in(from_column, pass), reading.values_in(to_column, pass))
      written = WrittenGraph.new(from, to, text)
      misshapen(promise, shape, written, reading, scope)
    }
    :comparison(comparison) => failed_comparison(promise, comparison, reading, scope)
  }
}

// Returns whether the promise is an inequality that holds with nothing to spare.
pub fn is_tight(promise: Promise, reading: Reading, pass: Size) -> Bool {
  :comparison(comparison) = promise.kind else return false
  (left, right) = reading.evaluate_both(comparison.left, comparison.right, pass) catch _ {
    return false
  }

  limits.is_tight(comparison.relation, left, right)
}

fn broken(promise: Promise, span: Span, detail: Str, take related: List<Span>) -> Problem {
  Problem { span, message: "{promise.text}: {detail}", related }
}

// Calls `visit` for each line that has a value in every column, with the columns from there on.
fn each_row(edit columns: [[Value]], visit: fn([[Value]])) {
  while columns[0].first()?.pass is some(pass) {
    // A pass reads each rule once, so values from the same pass are on the same line.
    for edit column in columns {
      while column.first() is some(value) and value.pass < pass { column = column[1..] }
    }

    if columns.all(column => column.first()?.pass == pass) { visit(columns) }
    columns[0] = columns[0][1..]
  }
}

// A number has only one spelling, so equal values have equal bytes.
fn repeated_rows(promise: Promise, take columns: List<[Value]>, text: [u8]) -> List<Problem> {
  var spans = List<Span>(), keys = List<List<u8>>()
  each_row(edit columns, rest => {
    if rest.any(column => column[0].content is :unread | :unknown) { return }
    var key = List<u8>(), span = rest[0][0].span
    for column in rest {
      key.extend(text[column[0].span.start..column[0].span.end])
      key.push(' ')
      span = span.joined(column[0].span)
    }

    spans.push(span)
    keys.push(key)
  })

  sequences.duplicates(keys).map(clash => {
    span = spans[clash.later]
    broken(promise, span, "{excerpt(text, span)} has appeared before", [spans[clash.earlier]])
  })
}

fn out_of_order(promise: Promise, values: [Value], is_strict: Bool, text: [u8]) -> List<Problem> {
  spans = values.filter_map(value => if value.content is :number(_) { value.span } else { none })
  sequences.descents(values.filter_map(value => value.number()), is_strict).map(clash => {
    (earlier, later) = (spans[clash.earlier], spans[clash.later])
    broken(promise, later, "{excerpt(text, later)} comes after {excerpt(text, earlier)}", [earlier])
  })
}

fn failed_comparison(
  promise: Promise,
  comparison: Comparison,
  reading: Reading,
  scope: Scope,
) -> List<Problem> {
  (left, right) = reading.evaluate_both(comparison.left, comparison.right, scope.pass) catch e {
    if e is :unread_value { return [] }
    return [blame_latest(promise, "it {e.reason}", comparison, reading, scope)]
  }

  if comparison.relation.holds(left, right) { return [] }
  detail = "{left.brief()} {comparison.relation.symbol} {right.brief()} is false"
  var problem = blame_latest(promise, detail, comparison, reading, scope)
  if tipping_value(comparison, right, reading, scope.pass) is some(span) { problem.span = span }
  [problem]
}

// Points at the last of the values that a comparison uses, and relates it to them all.
fn blame_latest(
  promise: Promise,
  detail: Str,
  comparison: Comparison,
  reading: Reading,
  scope: Scope,
) -> Problem {
  spans =
    reading.sources(comparison.left, scope.pass) + reading.sources(comparison.right, scope.pass)
  span = spans.max_by(source => source.start) else scope.start
  broken(promise, span, detail, spans)
}

// For a limit on a sum, returns the value that first takes the total past it. If the limit is
// negative, the total begins past it, and that's no value's fault.
fn tipping_value(comparison: Comparison, limit: Number, reading: Reading, pass: Size) -> Span? {
  :variable(variable) = comparison.left.term else return none
  if not variable.is_sum or comparison.relation is not :below | :at_most { return none }
  var total = Number.small(0)
  for value in reading.values_in(variable.column, pass) {
    was_allowed = comparison.relation.holds(total, limit)
    total = total.plus(try value.number())
    if was_allowed and not comparison.relation.holds(total, limit) { return value.span }
  }

  none
}

fn each_edge(from: [Value], to: [Value], visit: fn(Value, Value)) {
  var columns = [from, to]
  each_row(edit columns, rest => visit(rest[0][0], rest[1][0]))
}

// `spans` says where each of the `edges` is.
data WrittenGraph { edges: Edges, spans: List<Span>, from: [Value], to: [Value], text: [u8] }

fn WrittenGraph.new(from: [Value], to: [Value], text: [u8]) -> WrittenGraph {
  var edges = Edges.new(), spans = List<Span>()
  each_edge(from, to, (first, second) => {
    if first.content is :number(a) and second.content is :number(b) {
      edges.add(a, b)
      spans.push(first.span.joined(second.span))
    }
  })

  WrittenGraph { edges, spans, from, to, text }
}

fn WrittenGraph.blame(self, promise: Promise, edge: Size, detail: Str, others: [Size]) -> Problem {
  span = @spans[edge]
  broken(promise, span, "edge {excerpt(@text, span)} {detail}", others.map(other => @spans[other]))
}

fn misshapen(
  promise: Promise,
  shape: Shape,
  written: WrittenGraph,
  reading: Reading,
  scope: Scope,
) -> List<Problem> {
  match shape {
    // A misplaced edge also cuts something off, but the edge is what has to be mended.
    :tree(vertices) => {
      found = cycles(promise, written)
      if found.is_empty() { unconnected(promise, vertices, written, reading, scope) } else { found }
    }
    :connected(vertices) => unconnected(promise, vertices, written, reading, scope)
    :simple => {
      loops = written.edges.loops().map(edge => written.blame(promise, edge, "is a loop", []))
      loops
        + written.edges.parallel_edges()
          .map(clash => written.blame(promise, clash.later, "has appeared before", [clash.earlier]))
    }
    :acyclic => {
      var cycle = written.edges.directed_cycle() else return []
      last = cycle.pop() else panic("a cycle has an edge")
      [written.blame(promise, last, "closes a cycle", cycle)]
    }
  }
}

// Tracing a cycle takes a search of the graph, so only the first is traced.
fn cycles(promise: Promise, written: WrittenGraph) -> List<Problem> {
  closing = written.edges.closing_edges()
  closing.map(edge => {
    others: List<Size> = if edge == closing[0] { written.edges.cycle_closed_by(edge) } else { [] }
    written.blame(promise, edge, "closes a cycle", others)
  })
}

fn is_outside(value: Value, low: Number, high: Number) -> Bool {
  value.content is :number(n) and (n.compare(low) < 0 or n.compare(high) > 0)
}

fn unconnected(
  promise: Promise,
  vertices: Vertices,
  written: WrittenGraph,
  reading: Reading,
  scope: Scope,
) -> List<Problem> {
  sources = reading.sources(vertices.low, scope.pass) + reading.sources(vertices.high, scope.pass)
  count_span = sources.last() else scope.start
  (low, high) = reading.evaluate_both(vertices.low, vertices.high, scope.pass) catch e {
    return if e is :unread_value { [] } else { [broken(promise, count_span, "it {e.reason}", [])] }
  }

  var outside = List<Span>(), line_count = 0
  each_edge(written.from, written.to, (first, second) => {
    line_count += 1
    if is_outside(first, low, high) { outside.push(first.span) }
    if is_outside(second, low, high) { outside.push(second.span) }
  })

  strangers = outside.map(
    span => broken(promise, span, "{excerpt(written.text, span)} isn't a vertex", sources)
  )

  // An edge that couldn't be read may be the one that joins the parts.
  if not strangers.is_empty() or written.spans.size < line_count { return strangers }
  if low != high and written.edges.untouched_vertex(low, high) is some(vertex) {
    return [broken(promise, count_span, "vertex {vertex.brief()} has no edge", [])]
  }

  edge = written.edges.detached_edge() else return []
  [written.blame(promise, edge, "has no path to the first edge", [0])]
}
