// Puts into words how the folder differs from the files in the editor, for the bottom line.
import ./app { App }
import ./listing { Listing }

// Says what will change when the app takes the listing in.
pub fn summary(found: Listing, app: App) -> Text {
  stale = app.tests.filter(test => test.gives_way_to(found.tests.get(test.name)))
  went = stale.count(test => not found.tests.has(test.name))
  changed = stale.size - went + Int(app.description.gives_way_to(found.description))
  "Read the folder again: {changed} changed, {found.new_names(app.tests).size} came, {went} went."
}

// Says where an app that has taken the listing in still differs from it. It's empty if there's
// nothing.
pub fn warning(found: Listing, app: App) -> Text {
  var sentences = List<Text>()
  if found.error is some(reason) { sentences.push("Can't list the folder: {reason}.") }
  fault = description_fault(found, app)
  if fault is some(what) { sentences.push("{app.description.name} {what}.") }

  var differing = app.tests.filter(test => not test.is_based_on(found.tests.get(test.name)))
  if fault is none and not app.description.is_based_on(found.description) {
    differing.insert(0, app.description)
  }

  if not differing.is_empty() {
    sentences.push("{differing.map(file => file.name).join(", ")} changed on disk.")
  }

  // These come last so that a narrow screen cuts them, and not a name.
  if fault is not none and app.judged is not none { sentences.push("The old rules stay.") }
  if not differing.is_empty() { sentences.push("Your unsaved text is kept.") }
  sentences.join(" ")
}

fn description_fault(found: Listing, app: App) -> Text? {
  match found.description {
    none if app.description.is_on_disk => "is gone"
    some(:unreadable(_)) => "can't be read"
    some(:text(_)) if app.mistake is not none and not app.description.is_unsaved() =>
      "has a mistake"
    else => none
  }
}
