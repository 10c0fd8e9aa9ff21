// Describes a Walk in the judge's terms.
part of checker

// Nothing has been reported so far, apart from broken promises.
spec fn Walk.fits(self) -> Bool { @reading.has_only_breaches() }

spec fn Walk.latest(self) -> Latest { latest_in(@reading.columns) }

spec fn latest_in(columns: [List<Value>]) -> Latest {
  Latest {
    by_column: columns.map(
      column => if column.last() is some(value) and value.content is :number(n) {
        n.value()
      } else {
        none
      }
    ),
  }
}

spec fn Walk.outcome(self) -> Latest? {
  if @fits() { @latest() } else { none }
}

spec fn Walk.progress(self) -> Progress? {
  lines = spacing.words_by_line(@text)
  if not @fits() or @next_line > lines.size { return none }
  Progress { lines: lines[@next_line..], latest: @latest() }
}

spec fn Bounds.exact(self) -> (Int?, Int?) { (@low?.value(), @high?.value()) }

spec fn Bounds.allow(self, field: Field, word: [u8]) -> Bool {
  judge.is_allowed(field, word, @low?.value(), @high?.value())
}
