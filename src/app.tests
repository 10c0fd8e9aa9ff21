import random { Rng }
import system { FakeDisk }
import ./problems { open_problem }
import ./samples { pick }

with Fs, Disk, FileInfo, FileControl = FakeDisk.new()

fn App.problem_counts(self) -> List<Size?> {
  if @judged is some(judged) { judged.verdicts.map(verdict => verdict?.problem_count) } else { [] }
}

const list = "n: 1..3\na[n]: 1..9\n"

test "every test is judged at the start, and the open one after each key" {
  var app = open_problem(list, ["1\n5\n", "2\n0 10\n"])
  expect app.problem_counts() == [0, 2] and app.open_file().name == "1.in"
  app.run(:press(:insert(['x'])))
  expect app.problem_counts() == [1, 2] and app.open_file().is_edited
  app.run(:undo)
  expect app.problem_counts() == [0, 2] and not app.open_file().is_edited
}

test "a test keeps its text and its undo history while another is open" {
  var app = open_problem(list, ["1\n5\n", "1\n6\n"])
  for command in [Command.click(1, 9), :press(:insert([' ', '9']))] { app.run(command) }
  expect app.notice == "Updated the count on line 1."
  app.open_test(1)
  app.open_test(0)
  expect app.open_file().buffer.bytes() == "2\n5 9\n".bytes
  app.run(:undo)
  expect app.open_file().buffer.bytes() == "1\n5\n".bytes
}

const lines = "n: 0..9\nrepeat n \{\nx: 1..9, y: 1..9\n}\n"

test "a count still follows after an undo, or a look at another file" {
  var app = open_problem(lines, ["2\n1 2\n3 4\n"])
  for command in [Command.click(1, 9), :press(:line_break), :press(:insert(['5']))] {
    app.run(command)
  }

  match each("undo", "redo", "look") {
    "undo" => app.run(:undo)
    "redo" => app.run(:redo)
    else => {
      app.open_description()
      app.open_test(0)
    }
  }

  app.run(:remove_line)
  expect app.open_file().buffer.bytes().utf8_lossy() == "2\n1 2\n3 4\n"
}

test "a limit is lost when the test that reached it becomes invalid" {
  var app = open_problem(list, ["1\n9\n", "1\n5\n"])
  expect app.coverage() == [("n = 1", 0), ("n = 3", none), ("a = 1", none), ("a = 9", 0)]
  app.run(:press(:insert([' '])))
  expect app.coverage() == [("n = 1", 1), ("n = 3", none), ("a = 1", none), ("a = 9", none)]
}

test "the caret goes from problem to problem, and round again" {
  var app = open_problem(list, ["3\n0 5 10\n"])
  for wanted in [2, 6, 2] {
    app.run(:next_problem)
    expect app.open_file().buffer.caret == wanted
  }
}

test "nothing is judged or opened under a description that has a mistake" {
  var app = open_problem("n: 1..m\n", ["1\n"])
  expect app.judged is none and app.open is none
  app.run(:next_problem)
  expect app.open_file().buffer.caret == 6
  for command in [Command.press(:delete), :press(:insert(['9']))] { app.run(command) }
  expect app.mistake is none and app.judged is none
}

fn any_edit(edit rng: Rng) -> Command {
  typed =
    Command.press(:insert(copy pick(edit rng, ["0", "1", "2", "a", " 1", "1 1\n", "1\n0\n"]).bytes))
  pick(edit rng, [typed, typed, :press(:line_break), :press(:backspace), :remove_line, :copy_line])
}

// Does something that leaves the open test's text and caret as they were.
fn App.take_detour(edit self, edit rng: Rng) {
  before = @open_file().buffer
  match rng.below(6) {
    0 => @run(any_edit(edit rng))
    1 => @show_cleaned(0, @cleaned_test(0))
    2 => {
      @run(:undo)
      @run(:redo)
    }
    3 => {
      @open_test(1)
      @open_test(0)
    }
    4 => @take_in(Listing {
      description: :text(@description.original.value),
      tests: Map.of(@tests, test => (test.name, Contents.text(test.original.value))),
    })
    else => {
      @open_description()
      @mark_saved(:description)
      @open_test(0)
    }
  }

  if @open_file().buffer.bytes() != before.bytes() { @run(:undo) }
  @run(:click(before.row_at(before.caret), before.column()))
}

fn App.shown(self) -> (Text, List<reading.Role>, List<Problem>) {
  open = @open else panic("a test is open")
  (
    open.sheet.buffer.bytes().utf8_lossy(),
    open.sheet.reading().roles(),
    open.sheet.reading().problems,
  )
}

test "a detour changes neither what's shown, nor what the next keys do" (seed: u64) {
  items = samples.new_description(seed)
  var rng = random.new(seed)
  text = pick(edit rng, [samples.new_test(items, edit rng), ""])
  var direct = open_problem(samples.described(items), [text, ""]), wandering = copy direct
  for _ in 0..12 {
    place = Command.click(rng.below(direct.open_file().buffer.row_count()), rng.below(6))
    for command in [place, any_edit(edit rng)] {
      direct.run(command)
      wandering.run(command)
    }

    wandering.take_detour(edit rng)
    expect wandering.shown() == direct.shown()
  }
}
