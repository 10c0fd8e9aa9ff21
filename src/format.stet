// What a description says about a test file. description.stet reads one from its text.
import ./formula { Formula }
import ./number { Number }

// Fields and line rules are numbered in the order that they're written.
//
// A *field* is one declaration of a name, with its range. A *column* is all the values of one name.
// They differ where kinds of a choice share a name, since their fields then share a column.
pub data Format { fields: List<Field>, rules: List<LineRule>, steps: List<Step> }

pub type Step = line(rule: Size) | repeat(Repeat) | promise(Promise)

// What one line of a test has. Only the last of a line's fields can be a list.
pub type LineRule = plain(fields: List<Size>) | choice(Choice)

// A line that begins with a tag, which selects its kind. `columns` has one for each name in them.
pub data Choice { name: Text, kinds: List<Kind> = [], columns: List<Size> = [] }

// The fields follow the tag, and the promises cover just this line.
pub data Kind { tag: Text, meaning: Text, fields: List<Size> = [], promises: List<Promise> = [] }

// One time through the body is a *pass*. The body has the rules from `first_rule` up to
// `end_rule`, and begins with a line, so `first_rule` identifies the repeat.
pub data Repeat { count: Formula, label: Text, first_rule: Size, end_rule: Size, body: List<Step> }

pub data Field {
  name: Text,
  meaning: Text,
  // A column has the number of the first field with its name. Formulas and promises refer to it.
  column: Size,
  // It's a list of this many values, or else a single one.
  count: Formula?,
  // It's a word of these letters, or else a number.
  alphabet: Alphabet?,
  // This limits a number's value, or a word's length.
  range: Range,
}

pub data Alphabet { text: Text, letters: Set<u8> }

pub type Range = exactly(Formula) | between(low: Formula, high: Formula)

// `text` is the promise as the setter wrote it, and `number` is its position among them all.
pub data Promise { number: Size, text: Text, kind: PromiseKind }

pub type PromiseKind =
  | distinct(columns: List<Size>)
  | ordered(column: Size, is_strict: Bool)
  | comparison(Comparison)
  | graph(from_column: Size, to_column: Size, shape: Shape)

pub type Shape = tree(Vertices) | connected(Vertices) | simple | acyclic
pub data Vertices { low: Formula, high: Formula }

pub data Comparison { left: Formula, relation: Relation, right: Formula }

// A symbol comes before any that it begins with, so that they can be tried in order.
pub table Relation | symbol: Str | if_less: Bool | if_equal: Bool | if_greater: Bool {
  at_most          | "<="        | true          | true           | false
  below            | "<"         | true          | false          | false
  at_least         | ">="        | false         | true           | true
  above            | ">"         | false         | false          | true
  equal            | "="         | false         | true           | false
  unequal          | "!="        | true          | false          | true
}

pub fn Relation.holds(self, left: Number, right: Number) -> Bool {
  claim result == match self {
    :at_most => left.value() <= right.value()
    :below => left.value() < right.value()
    :at_least => left.value() >= right.value()
    :above => left.value() > right.value()
    :equal => left.value() == right.value()
    :unequal => left.value() != right.value()
  }

  order = left.compare(right)
  if order < 0 { @if_less } else if order == 0 { @if_equal } else { @if_greater }
}

pub fn Range.text(self) -> Text {
  match self {
    :exactly(formula) => formula.text
    :between(low, high) => "{low.text}..{high.text}"
  }
}

// Returns the tags, as in "1, ? or pop".
pub fn Choice.tags_text(self) -> Text {
  var text = ""
  for at, kind in @kinds {
    if at > 0 {
      text.add(if at == @kinds.size - 1 { " or " } else { ", " })
    }

    text.add(kind.tag)
  }

  text
}

pub fn Format.is_one_word(self, fields: [Size]) -> Bool {
  [index] = fields else return false
  @fields[index].alphabet is not none and @fields[index].count is none
}

// Returns the names on a line, as in "n m", "a[n]" or "op l r". `kind` is what its tag selects.
pub fn Format.rule_text(self, rule: Size, kind: Size? = none) -> Text {
  names: List<Text> = match @rules[rule] {
    :plain(fields) => @names(fields)
    :choice(choice) if kind is some(at) => [choice.name] + @names(choice.kinds[at].fields)
    :choice(choice) => [choice.name]
  }

  names.join(" ")
}

fn Format.names(self, fields: [Size]) -> List<Text> {
  fields.map(index => {
    field = @fields[index]
    if field.count is some(count) { "{field.name}[{count.text}]" } else { field.name }
  })
}
