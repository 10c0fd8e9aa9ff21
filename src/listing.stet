// What the folder held when it was read again, and what that means for the files in the editor.
import ./file { Contents, File }

// `error` says why the folder couldn't be listed. Then only the tests already known were read.
pub data Listing { description: Contents?, tests: Map<Text, Contents>, error: Text? = none }

const digits = ascii_set("0123456789")

pub fn leading_number(name: Str) -> Int? { name[..name.bytes.skip(0, digits)].parse_digits(10) }

pub fn in_order(take tests: List<File>) -> List<File> {
  tests.sort_by(test => (leading_number(test.name) else Int.max_value(), test.name[..]))
  tests
}

// Returns the tests that the editor should have in place of `known`.
pub fn Listing.merged_with(self, known: [File]) -> List<File> {
  kept = known.filter_map(test => @refreshed(test))
  in_order(kept + @new_names(known).map(name => File.from_disk(name, @tests[name])))
}

// Returns none if the test should leave the list.
fn Listing.refreshed(self, test: File) -> File? {
  if not test.gives_way_to(@tests.get(test.name)) { return test }
  File.from_disk(test.name, try @tests.get(test.name))
}

pub fn Listing.new_names(self, known: [File]) -> List<Text> {
  names = Set.of(known.map(test => test.name))
  @tests.keys().filter(name => not names.has(name))
}
