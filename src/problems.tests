// Sets up a problem's folder on a fake disk, and reads it back. The folder is always p.
import io
import system { FakeDisk }
import ./app { App }
import ./folder

// This only tells the compiler which fake is meant. Each test uses the disk of its own file.
with Fs, Disk, FileInfo, FileControl = FakeDisk.new()

pub const one_list = "n: 1..9\na[n]: 0..99\n"

// The tests are named 1.in, 2.in and so on.
pub fn make_problem(described: Str, tests: [Str]) {
  write_file("format.txt", described)
  for at, text in tests { write_file("{at + 1}.in", text) }
}

// Makes the problem, and loads it as the editor does when it starts.
pub fn open_problem(described: Str, tests: [Str]) -> App {
  make_problem(described, tests)
  folder.load("p")
}

// This replaces whatever had the name. Each file gets the same time.
pub fn write_file(name: Str, text: Str) {
  remove_file(name)
  Fs.files["p/{name}"] = copy text.bytes
}

pub fn remove_file(name: Str) {
  Fs.denied = Fs.denied.filter(path => path != "p/{name}")
  io.remove("p/{name}")
}

// Returns none if the file can't be read.
pub fn on_disk(name: Str) -> Text? {
  io.read_text("p/{name}") catch _ { return none }
}
