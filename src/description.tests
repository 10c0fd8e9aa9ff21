import random
import ./queries { choose, set_ask_pop }
import ./samples

// Returns the message, after the rest of the line that it points at.
fn mistake(text: Str) -> Text {
  _ = parse(text) catch e { return "{text[e.at..].cut('\n').0} <- {e.message}" }
  "none"
}

test "lines, lists, words and repeats are read" {
  read = parse("""
    # A comment.
    n "the number of rows": 1..10, m: 1..n
    repeat n as row \{  # Another.
      cells: word [.#a-c-] m
      a[m - 1]: -5..5
    }
    """)
  expect [0, 1, 2].map(rule => read.rule_text(rule)) == ["n m", "cells", "a[m - 1]"]
  expect read.fields[0].meaning == "the number of rows" and read.fields[3].range.text() == "-5..5"
  expect read.fields[2].alphabet?.letters == Set.of(".#abc-".bytes)
  expect read.steps is [:line(0), :repeat(Repeat { first_rule: 1, end_rule: 3, .. })]
}

test "a range of letters has both of its ends, and all between them" {
  for first in u8('!')..=u8('~') {
    for last in first..=u8('~') {
      letters = parse("s: word [\\{Char(first)}-\\{Char(last)}] 1").fields[0].alphabet?.letters
      expect letters == Set.of(List.filled_by(Int(last - first) + 1, at => u8(first + at)))
    }
  }
}

test "a name has to stand for one earlier number" {
  expect mistake("n: 1..m") == "m <- m isn't the name of an earlier value"
  expect mistake("n: 1..n") == "n <- n isn't the name of an earlier value"
  expect mistake("a[2]: 1\nb: a") == "a <- a has many values here"
  expect mistake("repeat 2 \{\nx: 1\n}\ny: x") == "x <- x has many values here"
  expect mistake("s: word [a] 1\nb: s") == "s <- s is a word, not a number"
  expect mistake("n: 1\nn: 2") == "n: 2 <- the name n is already used"
}

test "other mistakes are pointed out" {
  expect mistake("# nothing") == "# nothing <- no line is described yet"
  expect mistake("n: 5..1") == "5..1 <- this range is empty"
  expect mistake("a[2]: 1, b: 1") == " b: 1 <- a list has to be last on its line"
  expect mistake("n: 1\nrepeat n \{\nx: 1") == "repeat n \{ <- this repeat has no }"
  expect mistake("n: 1\n}") == "} <- there's no repeat to end"
  expect mistake("repeat 1 \{\n}") == "} <- a repeat has to begin with a line of values"
  expect mistake("s: word [z-a] 1") == "[z-a] 1 <- a range of letters is backward"
  expect mistake("s: word [] 1") == "] 1 <- expected a visible ASCII character"
  expect mistake("n: 1..5 6") != "none"
}

test "a damaged description is read or refused at a place inside it" (
  at: u8,
  cut: u8,
  added: Text,
) {
  sample = "n \"é\": 1..2^9\nrepeat n-1 as e \{\n s: word [a-z] n, a[n]: 0..min(n,3)\n}\n".bytes
  start = Int(at) % sample.size
  text = concat([sample[..start], added, sample[min(start + cut % 4, sample.size)..]])
  _ = parse(text) catch e {
    expect e.at <= text.size
    return
  }
}

test "a promise has to be about values that it can cover" {
  expect mistake("n: 1\nrepeat n \{\nx: 1\npromise distinct n\n}")
    == "n <- n is outside this repeat"
  expect mistake("x: 1\ny: 1\npromise distinct x y")
    == " <- these have to be single values on one line"
  expect mistake("s: word [a] 1\npromise sorted s") == "s <- s is a word, not a number"
  expect mistake("a[2]: 1\npromise a < 2") == "a < 2 <- a has many values here"
  expect mistake("a[2]: 1\nb: sum(a)") == "sum(a) <- only a promise can use sum"
  expect mistake("n: 1\npromise n") == " <- expected <, <=, =, !=, >= or >"
}

test "a made-up description is read with the fields that it was written with" (seed: u64) {
  items = samples.new_description(seed)
  read = parse(samples.described(items))
  lines = read.rules.flat_map(rule => match rule {
    :plain(fields) => [fields]
    :choice(choice) => choice.kinds.map(kind => kind.fields)
  })

  expect lines.map(line => line.map(index => read.fields[index].name))
    == samples.lines_in(items).map(line => line.map(field => field.name))
}

type Outcome = parsed(Format) | refused(rest: Text, message: Text)

fn outcome(text: Str) -> Outcome {
  :parsed(parse(text) catch e { return :refused(text[e.at..], e.message) })
}

test "one byte order mark at the start changes no description, and moves no mistake" (seed: u64) {
  var rng = random.new(seed)
  sound = samples.described(samples.new_description(seed))
  start = samples.pick(edit rng, ["", "\n", " ", "# A comment.\n"])
  line_break = samples.pick(edit rng, ["\n", "\r\n"])
  for body in [sound, samples.with_slip(sound, edit rng), ""] {
    text = (start + body).replace("\n", line_break)
    expect outcome("\u{feff}{text}") == outcome(text)
  }

  for before in ["\u{feff}", " ", "\n"] {
    expect outcome("{before}\u{feff}{sound}") is :refused(_, _)
  }
}

test "a choose is one line, with a kind for each tag" {
  read = parse(set_ask_pop)
  [:plain(_), :choice(choice)] = read.rules else panic("it has two lines")
  expect choice.kinds.map(kind => "{kind.tag}:{kind.meaning}") == ["1:set", "?:ask", "pop:"]
  expect [0, 1, 2].map(kind => read.rule_text(1, kind)) == ["op i x", "op l r", "op"]
}

test "a tag has any visible ASCII characters but four" {
  for code in 0..256 {
    letter = Char(u8(code))
    is_allowed = 33 <= code <= 126 and not `"#{}`.contains("{letter}")
    for tag in ["{letter}", "a{letter}1"] {
      match outcome(choose([(tag, "")])) {
        :parsed(read) =>
          expect is_allowed and read.rules is [:choice(choice)] and choice.tags_text() == tag
        :refused(_, _) => expect not is_allowed
      }
    }
  }
}

test "a choose has kinds with different tags, and nothing else" {
  expect mistake(choose([])) == "} <- a choose has to have a kind"
  expect mistake(set_ask_pop.replace("when pop", "when 1")) == "1 \{ <- the tag 1 is already used"
  inside = each("x: 1", "promise 1 < 2", "repeat 1 \{", "choose b \{")
  expect mistake("choose op \{\n{inside}") == "{inside} <- expected a kind, as in: when 1 \{"
  expect mistake("when 1 \{\n}") == "when 1 \{ <- a kind has to be inside a choose"
  expect mistake("choose \{") == "\{ <- expected a name"
  expect mistake("choose op \{\nwhen 1 \{") == "when 1 \{ <- this kind has no }"
  expect mistake("choose op \{\nwhen 1 \{\n}") == "choose op \{ <- this choose has no }"
}

test "a kind has at most one line of values, and then only promises" {
  (before, inside) = each(
    ("x: 1", "y: 1"),
    ("promise 1 < 2", "y: 1"),
    ("", "repeat 1 \{"),
    ("", "choose b \{"),
    ("", "when 2 \{"),
  )
  expect mistake(choose([("1", "{before}\n{inside}")]))
    == "{inside} <- a kind can have only one line of values, and then promises"
}

test "a kind's promise covers only its own values, and no other kind's can be used" {
  expect mistake("n: 1\n" + choose([("1", "x: 1\npromise x < n\npromise sum(x) < 5")])) == "none"
  expect mistake("n: 1\n" + choose([("1", "promise distinct n")])) == "n <- n is outside this kind"
  use = each("y: 1..x", "y[x]: 1", "promise 1 < x", "promise 1 < sum(x)", "promise sorted x")
  expect mistake(choose([("1", "x: 1"), ("2", use)])).ends_with("x belongs to another kind")
}

test "the name of a choose is taken, and no formula or promise can use it" {
  expect mistake(set_ask_pop.replace("0..9", "0..op")) == "op <- op is a tag, not a value"
  expect mistake("{set_ask_pop}\npromise {each("distinct op", "1 < op", "1 < sum(op)")}")
    .ends_with("op is a tag, not a value")
  one = choose([("1", "")])
  expect mistake(each("op: 1\n{one}", "{one}\nop: 1", "{one}\n{one}", choose([("1", "op: 1")])))
    .ends_with("the name op is already used")
}

test "outside its kind, a name is like one from a repeat" {
  expect mistake("{each(set_ask_pop, choose([("1", "x: 1")]))}\nz: 1..x")
    == "x <- x has many values here"
  expect mistake("{set_ask_pop}\nx: 1") == "x: 1 <- the name x is already used"
  expect mistake("{set_ask_pop}\npromise distinct i l")
    == " <- these have to be single values on one line"
  expect mistake("{set_ask_pop}\npromise distinct i x\npromise sum(l) < n") == "none"
}

test "kinds can share a name just if it's the same sort in each" {
  sorts = ["x: 1", "x[2]: 1", "x: word [a] 1", "x[2]: word [a] 1"]
  (first, second) = (each(0..4), each(0..4))
  found = mistake(choose([("1", sorts[first]), ("2", ""), ("3", "{sorts[second]}..2")]))
  sort = ["a number", "a list of numbers", "a word", "a list of words"][first]
  expect found
    == if first == second { "none" } else { "{sorts[second]}..2 <- x is {sort} in another kind" }
}

test "a name can't be shared in any other way" {
  one = choose([("1", "x: 1")])
  expect mistake(each("x: 1\n{one}", "{one}\n{one.replace("op", "b")}", choose([
    ("1", "x: 1"),
    ("2", "x: 1, x: 1"),
  ]))) == "x: 1 <- the name x is already used"
  expect mistake(choose([("1", "x: 1"), ("2", "x: 1..x")])) == "x <- x belongs to another kind"
}

test "names that go together have to be in one kind, all of them" {
  pairs = choose([("1", "a: 1, b: 1"), ("2", "b: 1, c: 1"), ("3", "c: 1, a: 1")])
  expect mistake("{pairs}\npromise simple {each("a b", "b c", "a c")}") == "none"
  expect mistake("{pairs}\npromise distinct a b c")
    == " <- these have to be single values on one line"
}

test "a value can be named choose or when, wherever it is" {
  name = each("choose", "when")
  line = name + each(": 1", " : 1", "[2]: 1", " [2]: 1", ` "a {": 1`, "r: 1")
  read = parse(each(line, "repeat 2 as {name} \{\n{line}\n}", choose([("1", line)])))
  expect read.fields is [only] and only.name.starts_with(name) and read.rules.size == 1
}
