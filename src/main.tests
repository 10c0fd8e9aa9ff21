// These tests run the real main on a fake terminal. Time is simulated, so waiting takes no time.
import file_details
import sockets { FakeSignals }
import system { FakeDisk, FakeEnv, FakeLog, FakeStdin, FakeStdout }
import unix { FakeTerminal, SignalKind }
import ./problems { make_problem, on_disk, one_list }
import ./screens { down, end, new, open, quit, undo, up }

with Env = FakeEnv { vars: Map(), arguments: ["p"] },
  Fs, Disk, FileInfo, FileControl = FakeDisk.new(),
  Log = FakeLog.new(),
  Signals = FakeSignals.new(),
  Stdin = FakeStdin { input: [], stays_open: true },
  Stdout, Console = FakeStdout.new(),
  Terminal = FakeTerminal.new()

test "Ctrl-Q quits, and the terminal is put back" {
  // If the key were lost, the program would rightly keep running.
  run_as_written()
  Stdin.after(2s, "\x11")
  expect main() == 0 and Terminal.mode is :normal
  expect Stdout.out.contains("format.txt")
}

test "after a signal, the terminal is put back and unsaved work is kept beside its file" {
  run_as_written()  // If the signal were lost, the program would rightly keep running.
  Fs.files["p/format.txt"] = copy "n: 1..99\n".bytes
  Fs.files["p/1.in"] = copy "5\n".bytes
  Fs.files["p/1.in.unsaved"] = copy "older".bytes
  Stdin.after(1s, "4")
  Signals.after(2s, :term)
  _ = main()
  expect Terminal.mode is :normal and Signals.exit_signal == :term
  expect Fs.files["p/1.in"] == "5\n" and Fs.files["p/1.in.unsaved"] == "older"
  expect Fs.files["p/1.in.unsaved2"] == "45\n"
}

test "nothing is kept of changes that I chose to lose, or took back" {
  run_as_written()
  make_problem(one_list, ["1\n5\n"])
  Stdin.after(1s, "{down}{end} 7")
  if each(true, false) {
    Stdin.after(2s, "{quit}y")
    expect main() == 0
  } else {
    Stdin.after(2s, "{undo}{undo}")
    Signals.after(3s, :term)
    _ = main()
  }

  expect on_disk("1.in") == "1\n5\n" and io.list_names("p") == ["1.in", "format.txt"]
}

test "the description's changes are kept after a signal, and no other file is touched" {
  run_as_written()
  make_problem(one_list, ["1\n5\n"])
  Stdin.after(1s, "{open}{up}\r# x\r")
  Signals.after(2s, :term)
  _ = main()
  expect on_disk("format.txt.unsaved") == "# x\n{one_list}"
  expect on_disk("format.txt") == one_list and on_disk("1.in") == "1\n5\n"
  expect io.list_names("p") == ["1.in", "format.txt", "format.txt.unsaved"]
}

test "a new test that's still empty is dropped at Ctrl-Q with no question" {
  run_as_written()
  make_problem(one_list, ["1\n5\n"])
  Stdin.after(1s, "{new}\r")
  Stdin.after(2s, quit)
  expect main() == 0 and io.list_names("p") == ["1.in", "format.txt"]
}

test "work is kept even if the test's name leaves no room for .unsaved" {
  run_as_written()
  test = "p/{"a".repeat(249)}.in"
  Fs.files["p/format.txt"] = copy "m: 1..9\nrepeat m \{\nk: 0..20, b[k]: 0..99\n}\n".bytes
  Fs.files[test] = copy "1\n2 5 6\n".bytes
  for value in [7, 8] {
    Stdin.after(1s, "\x1b[B\x1b[F {value}")
    Signals.after(2s, :term)
    _ = main()
  }

  kept = Fs.files.keys().filter(path => path.ends_with(".unsaved"))
  expect kept.map(path => Fs.files[path].utf8_lossy()) == ["1\n3 5 6 7\n", "1\n3 5 6 8\n"]
  expect kept.all(path => Log.lines.any(line => line.contains(path.trim_prefix("p/"))))
  expect Fs.files[test] == "1\n2 5 6\n"
}

test "whenever a signal comes, the last text that was drawn is kept, or a later one" (
  delay: u8,
  saves: Bool,
) {
  run_as_written()
  Fs.files["p/format.txt"] = copy "s: word [xz] 1..99\n".bytes
  Fs.files["p/1.in"] = copy "z\n".bytes
  for key in 0..12 {
    Stdin.after(1s + 20ms * key, if saves and key % 4 == 3 { "\x01" } else { "x" })
  }

  Signals.after(1s + 1ms * Int(delay), each(SignalKind.term, :int, :hup))
  _ = main()
  kept = Fs.files.get("p/1.in.unsaved") else Fs.files["p/1.in"]
  expect kept.ends_with("z\n")
  expect not Stdout.out.contains("x".repeat(max(kept.size - 1, 2)))
}

test "it says so if there's no terminal" {
  Terminal.attached = false
  expect main() == 1 and Log.lines.any(line => line.contains("can't use the terminal"))
}

test "the tests are the folder's .in files, in the order of their numbers" {
  run_as_written()
  for name in ["10.in", "2.in", "big.in", "2.out", "old.in/1.in"] { Fs.files["p/{name}"] = [] }
  expect folder.load("p").tests.map(file => file.name) == ["2.in", "10.in", "big.in"]
}

test "a test that can't be read isn't passed over" {
  run_as_written()
  Fs.files["p/1.in"] = []
  Fs.read.answer_next(:failed(:denied))
  expect folder.load("p").tests.map(file => (file.name, file.is_readable())) == [("1.in", false)]
  Fs.read.answer_next(:failed(:denied))
  Stdin.after(1s, "\x11")
  expect main() == 0 and Stdout.out.contains("1.in")
}

test "a description that can't be read stops the start" {
  run_as_written()
  Fs.files["p/1.in"] = []
  if each(true, false) {
    file_details.make_symlink("nowhere", "p/format.txt")
  } else {
    Fs.files["p/format.txt"] = []
    Fs.read.answer_next(:failed(:denied))
  }

  Stdin.after(1s, "\x11")
  expect main() == 1 and Log.lines.any(line => line.contains("format.txt"))
}

test "another editor's lock on a test doesn't keep this one from starting" {
  run_as_written()
  Fs.files["p/1.in"] = []
  file_details.make_symlink("p/setter@desk.4242", "p/.#1.in")  // It leads nowhere.
  Stdin.after(1s, "\x11")
  expect main() == 0
}

test "what other programs leave beside a test is neither read nor listed" {
  run_as_written()
  name = each("._1.in", ".#1.in", ".in", ".1.in.swp", "#1.in#", "1.in~", "1.in.unsaved")
  Fs.files["p/1.in"] = []
  match each("file", "link", "folder") {
    "file" => Fs.files["p/{name}"] = []
    "link" => file_details.make_symlink("p/nowhere", "p/{name}")
    else => io.make_folders("p/{name}")
  }

  expect folder.load("p").tests.map(file => file.name) == ["1.in"]
}
