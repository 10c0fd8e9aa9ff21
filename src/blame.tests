// Checks which values a broken promise marks, by the model's reading of the test.
import random
import ./checker
import ./description
import ./model { Pledge, edges_in, has_path }
import ./reading { Problem, Span }
import ./samples { Formula, Item, Shape, Value }

fn span_of(values: [Value]) -> Span {
  in_order = values.sorted_by(value => value.start)
  Span { start: in_order[0].start, end: in_order[in_order.size - 1].end }
}

fn is_about(problem: Problem, promise: samples.Promise) -> Bool {
  problem.message.starts_with("{promise.text()}: ")
}

// Returns whether the problem points at values that break this promise, and at their partners.
fn is_fair(problem: Problem, pledge: Pledge) -> Bool {
  is_about(problem, pledge.promise) and match pledge.promise {
    :distinct(names) => is_clash(problem, pledge.rows(names), (earlier, later) => {
      earlier.map(value => value.text) == later.map(value => value.text)
    })
    :ordered(name, is_strict) => is_clash(problem, pledge.rows([name]), (earlier, later) => {
      earlier[0].number is some(a)
        and later[0].number is some(b)
        and (a > b or (is_strict and a == b))
    })
    :comparison(left, symbol, right) => is_fair_to_comparison(problem, pledge, left, symbol, right)
    :graph(shape, from, to, last) =>
      is_fair_to_graph(problem, pledge, shape, pledge.rows([from, to]), last)
  }
}

fn is_clash(problem: Problem, rows: [List<Value>], clash: fn([Value], [Value]) -> Bool) -> Bool {
  later = rows.find_where(row => span_of(row) == problem.span) else return false
  rows[..later].any(row => problem.related == [span_of(row)] and clash(row, rows[later]))
}

fn is_fair_to_comparison(
  problem: Problem,
  pledge: Pledge,
  left: Formula,
  symbol: Str,
  right: Formula,
) -> Bool {
  used = [left, right].flat_map(side => side.values_used(pledge.values, pledge.first))
  if pledge.is_kept() or used.any(value => value.number is none) { return false }
  if problem.related != used.map(value => span_of([value])) { return false }

  // A sum that's too large is blamed on the first value that takes it from allowed to not.
  if left is :total(name)
      and symbol.starts_with("<")
      and right.answer(pledge.values, pledge.first) is some(limit) {
    var total: i128 = 0
    for value in pledge.column(name) {
      was_allowed = model.holds(total, symbol, limit)
      total += value.number else panic("each is a number")
      if was_allowed and not model.holds(total, symbol, limit) {
        return problem.span == span_of([value])
      }
    }
  }

  latest = used.max_by(value => value.start) else return problem.span.start == problem.span.end
  problem.span == span_of([latest])
}

fn is_fair_to_graph(
  problem: Problem,
  pledge: Pledge,
  shape: Shape,
  rows: [List<Value>],
  last: Formula,
) -> Bool {
  match shape {
    :tree if problem.message.ends_with("closes a cycle") =>
      closes_cycle(problem, rows, is_directed: false)
    :tree | :connected => is_cut_off(problem, pledge, rows, last)
    :acyclic => closes_cycle(problem, rows, is_directed: true)
    :simple if problem.message.ends_with("is a loop") =>
      edges_at(rows, [problem.span]) is [(a, b)] and a == b
    :simple => is_clash(problem, rows, (earlier, later) => {
      edges_in([copy earlier, copy later]) is [(a, b), edge] and (edge == (a, b) or edge == (b, a))
    })
  }
}

fn edges_at(rows: [List<Value>], spans: [Span]) -> List<model.Edge> {
  edges_in(rows.filter(row => spans.has(span_of(row))))
}

fn closing_rows(rows: [List<Value>], is_directed: Bool) -> List<Span> {
  var closing = List<Span>()
  for at, row in rows {
    if edges_in([row]) is [(a, b)] and has_path(edges_in(rows[..at]), b, a, is_directed) {
      closing.push(span_of(row))
    }
  }

  closing
}

fn closes_cycle(problem: Problem, rows: [List<Value>], is_directed: Bool) -> Bool {
  place = closing_rows(rows, is_directed).find(problem.span) else return false

  // Only a tree's first cycle is traced.
  if place > 0 and not is_directed { return problem.related.is_empty() }

  // The related edges come before it, and lead back to its start with none to spare.
  (a, b) = edges_at(rows, [problem.span])[0]
  has_path(edges_at(rows, problem.related), b, a, is_directed) and problem.related.all(span => {
    others = edges_at(rows, problem.related.filter(other => other != span))
    span.end < problem.span.start and not has_path(others, b, a, is_directed)
  })
}

fn is_cut_off(problem: Problem, pledge: Pledge, rows: [List<Value>], last: Formula) -> Bool {
  high = last.answer(pledge.values) else return false
  if problem.message.ends_with("isn't a vertex") {
    return rows.any(row => row.any(value => {
      span_of([value]) == problem.span and value.number is some(n) and (n < 1 or n > high)
    }))
  }

  // A misspelled edge might join anything.
  edges = edges_in(rows)
  if edges.size < rows.size { return false }
  if problem.message.strip_suffix(" has no edge") is some(start) {
    vertex = (start.cut_last(' ').1 else "").to_int() else return false
    count = last.values_used(pledge.values, pledge.first)
    return high > 1
      and 1 <= vertex <= high
      and edges.all(((a, b)) => a != vertex and b != vertex)
      and if count.is_empty() {
        problem.span.start == problem.span.end
      } else {
        problem.span == span_of(count)
      }
  }

  edges_at(rows, [problem.span]) is [(a, _)]
    and problem.related == [span_of(rows[0])]
    and not has_path(edges, edges[0].0, a)
}

// Returns what has to be marked, in a test whose values are all good. The other breaches can be
// blamed in more than one way.
fn offenders(pledge: Pledge) -> List<Span> {
  rows = match pledge.promise {
    :distinct(names) => pledge.rows(names)
    :ordered(name, _) => pledge.rows([name])
    :graph(:simple, from, to, _) => pledge.rows([from, to])
    :graph(:tree, from, to, _) => return closing_rows(pledge.rows([from, to]), is_directed: false)
    else => return []
  }

  // A row offends if it breaks the promise alone, or with one before it.
  var found = List<Span>()
  for at, row in rows {
    partners = if pledge.promise is :ordered(_, _) { rows[..at].last_items(1) } else { rows[..at] }
    is_clashing =
      partners.any(partner => is_kept_by(pledge, partner) and not is_kept_by(pledge, partner + row))
    if is_clashing or not is_kept_by(pledge, row) { found.push(span_of(row)) }
  }

  found
}

fn is_kept_by(pledge: Pledge, values: [Value]) -> Bool {
  Pledge { ..pledge, values: pledge.values + values, first: pledge.values.size }.is_kept()
}

fn check_marks(items: [Item], texts: [Text]) {
  format = description.parse(samples.described(items))
  for text in texts {
    read = model.read(items, text) else continue
    reading = checker.check(format, text)
    fair = reading.problems.filter(problem => read.pledges.any(pledge => is_fair(problem, pledge)))
    expect fair.size == reading.breaches
    if read.has_bad_value { continue }

    expect fair == reading.problems
    for pledge in read.pledges.filter(pledge => not pledge.is_kept()) {
      marked = fair.filter(problem => is_fair(problem, pledge)).map(problem => problem.span)
      expect not marked.is_empty() and offenders(pledge).all(span => marked.has(span))
    }
  }
}

test "a promise marks only values that break it, and leaves no offender out" (seed: u64) {
  items = samples.new_description(seed)
  check_marks(items, model.trial_texts(items, seed))
}

// The model can't read on past a misspelled count, so it's asked about the test as it was.
test "misspelling a number breaks no promise, and no promise is blamed on it" (seed: u64) {
  items = samples.new_description(seed)
  format = description.parse(samples.described(items))
  var rng = random.new(seed)
  text = samples.new_test(items, edit rng)
  read = model.read(items, text) else return
  if read.has_bad_value { return }
  kept = read.pledges.map(pledge => pledge.promise).filter(promise => {
    read.pledges.all(pledge => pledge.promise.text() != promise.text() or pledge.is_kept())
  })

  for value in read.values.filter(value => value.number is not none) {
    misspelled = "{text[..value.start]}?{text[value.start + 1..]}"
    for problem in checker.check(format, misspelled).problems {
      expect not kept.any(promise => is_about(problem, promise))
      if read.pledges.any(pledge => is_about(problem, pledge.promise)) {
        expect problem.span != span_of([value])
      }
    }
  }
}

test "spoiling a tag marks that tag, and nothing else that wasn't wrong before" (seed: u64) {
  items = samples.new_description(seed)
  format = description.parse(samples.described(items))
  var rng = random.new(seed)
  text = samples.new_test(items, edit rng)
  read = model.read(items, text) else return
  if read.has_bad_value { return }
  broken = read.pledges.filter(pledge => not pledge.is_kept())
  for tag in read.tags {
    spoiled = "{text[..tag.start]}?{text[tag.start + 1..]}"
    line_end = tag.end + text[tag.end..].find_or_end('\n')
    problems = checker.check(format, spoiled).problems.filter(problem => {
      tag.start < problem.span.end <= line_end
        or not broken.any(pledge => is_about(problem, pledge.promise))
    })

    expect problems.map(problem => problem.span) == [Span { start: tag.start, end: tag.end }]
    expect tag.allowed.all(one => problems[0].message.replace(",", "").words().has(one))
  }
}

// Misspelled values are skipped, which mustn't move the marks on those after them.
test "so it does in a second case, among longer lists with misspelled values" (seed: u64) {
  var rng = random.new(seed), text = ""
  for _ in 0..2 {
    (last, count) = (rng.between(1, 6), rng.below(8))
    text.add("{last} {count}\n")
    for _ in 0..count {
      ends = List.filled_by(2, _ => if rng.below(20) == 0 {
        samples.pick(edit rng, ["x", "01", "-7"])
      } else {
        "{rng.between(1, last)}"
      })

      text.add(ends.join(" ") + "\n")
    }
  }

  others: List<samples.Promise> = [
    :distinct(["u"]),
    :distinct(["v", "u"]),
    :ordered("v", rng.below(2) == 0),
    :comparison(
      :total("u"),
      samples.pick(edit rng, ["<", "<=", ">="]),
      :number(rng.between(-9, 9)),
    ),
  ]

  for promise in others
      + Shape.all.map(shape => samples.Promise.graph(shape, "u", "v", :value("n"))) {
    body: List<Item> = [
      line_of(["n", "m"]),
      :repeat(:value("m"), [line_of(["u", "v"])]),
      :promise(promise),
    ]
    check_marks([:repeat(:number(2), body)], [text])
  }
}

fn line_of(names: [Str]) -> Item {
  :line(names.map(name => samples.Field { name, low: :number(-9), high: :number(9) }))
}
