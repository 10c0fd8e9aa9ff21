// What the folder held when it was read again, and what that means for the files in the editor.
import ./app { App, Contents, File }

// `error` says why the folder couldn't be listed. Then only the tests already known were read.
pub data Listing { description: Contents?, tests: Map<Text, Contents>, error: Text? = none }

const digits = ascii_set("0123456789")

pub fn leading_number(name: Str) -> Int? { name[..name.bytes.skip(0, digits)].parse_digits(10) }

pub fn in_order(take tests: List<File>) -> List<File> {
  tests.sort_by(test => (leading_number(test.name) else Int.max_value(), test.name[..]))
  tests
}

// Returns the tests that the editor should have in place of `known`.
pub fn Listing.merged_with(self, known: [File]) -> List<File> {
  kept = known.filter_map(test => @refreshed(test))
  in_order(kept + @new_names(known).map(name => File.from_disk(name, @tests[name])))
}

// Returns none if the test should leave the list.
fn Listing.refreshed(self, test: File) -> File? {
  if not test.gives_way_to(@tests.get(test.name)) { return test }
  File.from_disk(test.name, try @tests.get(test.name))
}

fn Listing.new_names(self, known: [File]) -> List<Text> {
  names = Set.of(known.map(test => test.name))
  @tests.keys().filter(name => not names.has(name))
}

// Says what will change when the app takes this in.
pub fn Listing.summary(self, app: App) -> Text {
  stale = app.tests.filter(test => test.gives_way_to(@tests.get(test.name)))
  went = stale.count(test => not @tests.has(test.name))
  changed = stale.size - went + Int(app.description.gives_way_to(@description))
  "Read the folder again: {changed} changed, {@new_names(app.tests).size} came, {went} went."
}

// Says where an app that has taken this in still differs from it. It's empty if there's nothing.
pub fn Listing.warning(self, app: App) -> Text {
  var sentences = List<Text>()
  if @error is some(reason) { sentences.push("Can't list the folder: {reason}.") }
  fault = @description_fault(app)
  if fault is some(what) { sentences.push("{app.description.name} {what}.") }

  var differing = app.tests.filter(test => not test.is_based_on(@tests.get(test.name)))
  if fault is none and not app.description.is_based_on(@description) {
    differing.insert(0, app.description)
  }

  if not differing.is_empty() {
    sentences.push("{differing.map(file => file.name).join(", ")} changed on disk.")
  }

  // These come last so that a narrow screen cuts them, and not a name.
  if fault is not none and app.judged is not none { sentences.push("The old rules stay.") }
  if not differing.is_empty() { sentences.push("Your unsaved text is kept.") }
  sentences.join(" ")
}

fn Listing.description_fault(self, app: App) -> Text? {
  match @description {
    none if app.description.is_on_disk => "is gone"
    some(:unreadable(_)) => "can't be read"
    some(:text(_)) if app.mistake is not none and not app.description.is_unsaved() =>
      "has a mistake"
    else => none
  }
}
