// The limits that a description states, and which tests reach them.
import ./format { Choice, Format, Promise, Step }
import ./formula { Formula }
import ./number { Number }

pub table End | joined_by: formula.Operator {
  low         | :larger
  high        | :smaller
}

// A bound such as `min(10^5, n*n)` states a limit for each of its parts. Kinds that share a name
// each have their own range, so a bound goes by its field and not its column.
pub type Limit =
  | bound(field: Size, end: End, part: Size)
  | tag(rule: Size, kind: Size)
  | promise(number: Size)

// `text` says what a test would have to do to reach the limit, as in "n = 10^5".
pub data StatedLimit { limit: Limit, text: Text }

pub fn parts(bound: Formula, end: End) -> List<Formula> { bound.split_at(end.joined_by) }

pub fn stated(format: Format) -> List<StatedLimit> {
  var found = List<StatedLimit>()
  for rule, line in format.rules {
    found.append(match line {
      :plain(fields) => of_fields(format, fields)
      :choice(choice) => of_choice(format, rule, choice)
    })
  }

  found + promised(format.steps)
}

fn of_fields(format: Format, fields: [Size]) -> List<StatedLimit> {
  var found = List<StatedLimit>()
  for index in fields {
    field = format.fields[index]
    :between(low, high) = field.range else continue
    name = if field.alphabet is none { field.name } else { "|{field.name}|" }
    for end in End.all {
      for part, bound in parts(if end is :low { low } else { high }, end) {
        found.push(StatedLimit { limit: :bound(index, end, part), text: "{name} = {bound.text}" })
      }
    }
  }

  found
}

fn of_choice(format: Format, rule: Size, choice: Choice) -> List<StatedLimit> {
  tags = List.filled_by(choice.kinds.size, kind => {
    StatedLimit { limit: :tag(rule, kind), text: "{choice.name} = {choice.kinds[kind].tag}" }
  })

  tags + choice.kinds.flat_map(kind => {
    own = of_fields(format, kind.fields) + kind.promises.filter_map(promise => limit_of(promise))
    own.map(limit => StatedLimit { ..limit, text: "{limit.text} ({choice.name} {kind.tag})" })
  })
}

fn promised(steps: [Step]) -> List<StatedLimit> {
  steps.flat_map(step => match step {
    :line(_) => []
    :repeat(repeat) => promised(repeat.body)
    :promise(promise) => if limit_of(promise) is some(limit) { [limit] } else { [] }
  })
}

fn limit_of(promise: Promise) -> StatedLimit? {
  :comparison(comparison) = promise.kind else return none
  (left, right) = (comparison.left.text, comparison.right.text)
  text = match comparison.relation {
    :at_most | :at_least => "{left} = {right}"
    :below => "{left} + 1 = {right}"
    :above => "{left} = {right} + 1"
    :equal | :unequal => return none
  }

  StatedLimit { limit: :promise(promise.number), text }
}

// Returns whether an inequality holds with nothing to spare.
pub fn is_tight(relation: format.Relation, left: Number, right: Number) -> Bool {
  match relation {
    :at_most | :at_least => left == right
    :below => left.plus(:small(1)) == right
    :above => left == right.plus(:small(1))
    :equal | :unequal => false
  }
}

// What's kept of a test's check, whether or not it's open.
pub data Verdict { problem_count: Size, reached: Set<Limit> }

// Returns the first test that reaches a limit. One that's invalid, or has no verdict, reaches none.
pub fn first_to_reach(limit: Limit, verdicts: [Verdict?]) -> Size? {
  claim if result is some(at) {
    at < verdicts.size
      and verdicts[at] is some(verdict)
      and verdict.problem_count == 0
      and verdict.reached.has(limit)
  }

  claim if result is none {
    every kept in verdicts {
      if kept is some(verdict) { verdict.problem_count > 0 or not verdict.reached.has(limit) }
    }
  }

  verdicts.find_where(kept => {
    kept is some(verdict) and verdict.problem_count == 0 and verdict.reached.has(limit)
  })
}
