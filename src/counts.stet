// Decides which counts an edit should change.
import ./buffer { Place }
import ./number
import ./reading { Group, Reading, Span }
import ./splice { Splice }

// A count follows only if it was right before the edit, and wasn't itself edited. So one that was
// typed ahead of its values is left for them to catch up with.
fn follows(before: Group, after: Group, place: Place) -> Bool {
  before.is_in_step()
    and after.found != before.found
    and after.declared == before.declared
    and after.source == before.source
    and (after.source is some(span) and span.end <= place.start)
}

// While a tag is being replaced, the first value may be read as the tag. That looks like one value
// fewer, though none has gone.
fn is_in_tag(place: Place, before: Reading) -> Bool {
  before.tag_on(place.line) is some(tag) and place.start < tag.span.end
}

fn is_touched(group: Group, place: Place, before: Reading) -> Bool {
  match group.counted {
    :passes(_, _) => place.added_lines != 0 and group.first_line <= place.line <= group.end_line
    :items(_) =>
      place.added_lines == 0 and group.first_line == place.line and not is_in_tag(place, before)
  }
}

// The splice replaces just the group's count, and that count was right.
pub spec fn replaces_right_count(splice: Splice, group: Group) -> Bool {
  group.source == Span { start: splice.start, end: splice.end }
    and group.declared?.value() == group.found
}

// The edit has made the count wrong, and the splice moves it by as much as the group has grown.
spec fn restores_count(splice: Splice, was: Group, now: Group, text: [u8]) -> Bool {
  now.counted == was.counted
    and now.first_line == was.first_line
    and now.declared?.value() != now.found
    and now.source is some(span)
    and now.source == was.source
    and splice.added == signed_decimal(number.written_value(span.of(text)) + now.found - was.found)
}

spec fn is_correction(splice: Splice, before: Reading, after: Reading, text: [u8]) -> Bool {
  any was in before.groups {
    replaces_right_count(splice, was)
      and any now in after.groups { restores_count(splice, was, now, text) }
  }
}

// Returns the splices that bring counts back in step, last first. `text` is what `after` read.
pub fn corrections(before: Reading, after: Reading, text: [u8], place: Place) -> List<Splice> {
  claim every splice in result {
    is_correction(splice, before, after, text) and splice.end <= place.start
  }

  // So no count is changed twice, or moved by the change to another.
  claim every at in 1..result.size { result[at].start < result[at - 1].start }

  var splices = List<Splice>()
  for was in before.groups.filter(group => is_touched(group, place, before)) {
    now = after.groups.first_where(
      group => group.counted == was.counted and group.first_line == was.first_line
    ) else continue
    if follows(was, now, place) and now.source is some(span) {
      count = number.parse(text[span.start..span.end]) else panic("a declared count is a number")
      corrected = count.plus(:small(now.found - was.found)).decimal()
      splices.push(Splice { start: span.start, end: span.end, added: copy corrected.bytes })
    }
  }

  splices.sort_by(splice => -splice.start)
  splices.dedup_by(splice => splice.start)
  splices
}
