// A problem's folder, which has its description and a file for each test.
import io
import ./app { App, File }

pub const description_name = "format.txt"
pub const test_ending = ".in"

// A new problem begins with this, which shows most of the language.
const sample_description: [u8] = embed "sample-format.txt"

// A folder that doesn't exist yet is a new problem.
pub fn load(folder: Path) -> App {
  entries = io.list(folder) catch io.Error { reason: :missing, .. } { [] }
  var names = entries.filter(entry => entry.stat.kind is not :folder).map(entry => entry.name)
  description = if names.has(description_name) {
    read(folder, description_name)
  } else {
    File.new(description_name, copy sample_description, is_on_disk: false)
  }

  names.retain(name => name.ends_with(test_ending))
  names.sort_by(name => leading_number(name) else Int.max_value())
  App.new(description, names.map(name => read(folder, name)))
}

fn read(folder: Path, name: Str) -> File {
  File.new(name, io.read("{folder}/{name}"), is_on_disk: true)
}

const digits = ascii_set("0123456789")

pub fn leading_number(name: Str) -> Int? { name[..name.bytes.skip(0, digits)].parse_digits(10) }
