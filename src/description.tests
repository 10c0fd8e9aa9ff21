import random
import ./samples

// Returns the message, after the rest of the line that it points at.
fn mistake(text: Str) -> Text {
  _ = parse(text) catch e { return "{text[e.at..].cut('\n').0} <- {e.message}" }
  "none"
}

test "lines, lists, words and repeats are read" {
  read = parse("""
    # A comment.
    n "the number of rows": 1..10, m: 1..n
    repeat n as row \{  # Another.
      cells: word [.#a-c-] m
      a[m - 1]: -5..5
    }
    """)
  expect [0, 1, 2].map(rule => read.rule_text(rule)) == ["n m", "cells", "a[m - 1]"]
  expect read.fields[0].meaning == "the number of rows" and read.fields[3].range.text() == "-5..5"
  expect read.fields[2].alphabet?.letters == Set.of(".#abc-".bytes)
  expect read.steps is [:line(0), :repeat(Repeat { first_rule: 1, end_rule: 3, .. })]
}

test "a range of letters has both of its ends, and all between them" {
  for first in u8('!')..=u8('~') {
    for last in first..=u8('~') {
      letters = parse("s: word [\\{Char(first)}-\\{Char(last)}] 1").fields[0].alphabet?.letters
      expect letters == Set.of(List.filled_by(Int(last - first) + 1, at => u8(first + at)))
    }
  }
}

test "a name has to stand for one earlier number" {
  expect mistake("n: 1..m") == "m <- m isn't the name of an earlier value"
  expect mistake("n: 1..n") == "n <- n isn't the name of an earlier value"
  expect mistake("a[2]: 1\nb: a") == "a <- a has many values here"
  expect mistake("repeat 2 \{\nx: 1\n}\ny: x") == "x <- x has many values here"
  expect mistake("s: word [a] 1\nb: s") == "s <- s is a word, not a number"
  expect mistake("n: 1\nn: 2") == "n: 2 <- the name n is already used"
}

test "other mistakes are pointed out" {
  expect mistake("# nothing") == "# nothing <- no line is described yet"
  expect mistake("n: 5..1") == "5..1 <- this range is empty"
  expect mistake("a[2]: 1, b: 1") == " b: 1 <- a list has to be last on its line"
  expect mistake("n: 1\nrepeat n \{\nx: 1") == "repeat n \{ <- this repeat has no }"
  expect mistake("n: 1\n}") == "} <- there's no repeat to end"
  expect mistake("repeat 1 \{\n}") == "} <- a repeat has to begin with a line of values"
  expect mistake("s: word [z-a] 1") == "[z-a] 1 <- a range of letters is backward"
  expect mistake("s: word [] 1") == "] 1 <- expected a visible ASCII character"
  expect mistake("n: 1..5 6") != "none"
}

test "a damaged description is read or refused at a place inside it" (
  at: u8,
  cut: u8,
  added: Text,
) {
  sample = "n \"é\": 1..2^9\nrepeat n-1 as e \{\n s: word [a-z] n, a[n]: 0..min(n,3)\n}\n".bytes
  start = Int(at) % sample.size
  text = concat([sample[..start], added, sample[min(start + cut % 4, sample.size)..]])
  _ = parse(text) catch e {
    expect e.at <= text.size
    return
  }
}

test "a promise has to be about values that it can cover" {
  expect mistake("n: 1\nrepeat n \{\nx: 1\npromise distinct n\n}")
    == "n <- n is outside this repeat"
  expect mistake("x: 1\ny: 1\npromise distinct x y")
    == " <- these have to be single values on one line"
  expect mistake("s: word [a] 1\npromise sorted s") == "s <- s is a word, not a number"
  expect mistake("a[2]: 1\npromise a < 2") == "a < 2 <- a has many values here"
  expect mistake("a[2]: 1\nb: sum(a)") == "sum(a) <- only a promise can use sum"
  expect mistake("n: 1\npromise n") == " <- expected <, <=, =, !=, >= or >"
}

test "a made-up description is read with the fields that it was written with" (seed: u64) {
  items = samples.new_description(seed)
  read = parse(samples.described(items))
  expect read.rules.map(rule => rule.fields.map(index => read.fields[index].name))
    == samples.lines_in(items).map(line => line.map(field => field.name))
}

type Outcome = parsed(Format) | refused(rest: Text, message: Text)

fn outcome(text: Str) -> Outcome {
  :parsed(parse(text) catch e { return :refused(text[e.at..], e.message) })
}

test "one byte order mark at the start changes no description, and moves no mistake" (seed: u64) {
  var rng = random.new(seed)
  sound = samples.described(samples.new_description(seed))
  start = samples.pick(edit rng, ["", "\n", " ", "# A comment.\n"])
  line_break = samples.pick(edit rng, ["\n", "\r\n"])
  for body in [sound, samples.with_slip(sound, edit rng), ""] {
    text = (start + body).replace("\n", line_break)
    expect outcome("\u{feff}{text}") == outcome(text)
  }

  for before in ["\u{feff}", " ", "\n"] {
    expect outcome("{before}\u{feff}{sound}") is :refused(_, _)
  }
}
