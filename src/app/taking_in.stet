// Takes in what the folder held when it was read again.
part of app

// Brings every file that has nothing unsaved up to date with the disk.
pub fn App.take_in(edit self, found: Listing) {
  // Every test that was found is listed, and only unsaved work hides what the disk has.
  claim every name, _ in found.tests {
    any test in @tests { test.name == name }
  }

  claim every test in @tests {
    needs_saving(test) or (found.tests.has(test.name) and shows(test, found.tests[test.name]))
  }

  claim if found.description is some(:text(text)) and not needs_saving(@description) {
    @description.buffer.text.value == text
  }

  // Unsaved work is kept whole, with the text that a save will expect to find on disk.
  claim every was in old @tests {
    if needs_saving(was) {
      any test in @tests { identical(test, was) }
    }
  }

  claim every test in @tests {
    if needs_saving(test) {
      any was in old @tests { identical(test, was) }
    }
  }

  claim if needs_saving(old @description) or needs_saving(@description) {
    identical(@description, old @description)
  }

  // An unchanged test keeps its caret and its history.
  claim every was in old @tests {
    if found.tests.get(was.name) is some(:text(_)) and shows(was, found.tests[was.name]) {
      any test in @tests { identical(test, was) }
    }
  }

  @take_in_tests(found)
  if found.description is some(contents) { @take_in_description(contents) }
}

fn App.take_in_description(edit self, contents: Contents) {
  claim identical(@tests, old @tests)
  claim if contents is :text(_) and not needs_saving(old @description) {
    shows(@description, contents) and not needs_saving(@description)
  } else {
    identical(@description, old @description)
  }

  if contents is not :text(_) or not @description.gives_way_to(contents) { return }
  @description = File.from_disk(@description.name, contents)
  @find_mistake()
  @adopt_description()
}

// A check can take a second, so only the texts that have changed get one.
fn App.take_in_tests(edit self, found: Listing) {
  tests = found.merged_with(@tests)
  known = replace(edit @tests, tests)
  edit judged = @judged else return
  places = Map.of_pairs(List.filled_by(known.size, at => (known[at].name, at)))
  judged.verdicts = @tests.map(test => {
    if places.get(test.name) is some(at) and known[at].has_text_of(test) {
      judged.verdicts[at]
    } else {
      verdict_of(test, judged.format.value)
    }
  })

  open = @open.take() else return
  was = known[open.index]
  match @tests.find_where(test => test.name == was.name and test.is_readable()) {
    some(index) if was.has_text_of(@tests[index]) => @open = OpenTest { index, sheet: open.sheet }
    some(index) => @open_test(index)
    none => @open_first_test()
  }
}
