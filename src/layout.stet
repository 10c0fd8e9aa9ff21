// Decides what each line of a test is. It changes no text, and no count.
//
// A text can be read by its counts alone, as a judge would. But one wrong count then changes the
// meaning of every line after it, so it can also be read by the roles that its lines had before.
// `Readings.best` picks between the two, and the rest of this module finds them.
import ./buffer { Place }
import ./checker
import ./format { Format }
import ./reading { Outline, Reading, Role }

// What a text's lines are taken for.
pub type Layout {
  pub readonly format: Frozen<Format>,
  pub readonly reading: Frozen<Reading>,
  // The text has been empty or lined up, and its lines have been followed since. Otherwise what
  // looks like a count may not be one, so none is changed.
  pub readonly is_trusted: Bool,
  // With the text, this is all that `recall` needs to give the same layout again.
  pub readonly outline: Frozen<Outline>? = none,
}

// Its verdict, and the limits that it reaches, are those of the text's counts alone.
pub spec fn Layout.has_verdict_of(self, text: [u8]) -> Bool {
  checked = checker.check(@format.value, text)
  @reading.is_valid() == checked.is_valid()
    and (not checked.is_valid() or identical(@reading.reached, checked.reached))
}

// The ways to read one text.
pub type Readings { by_counts: Layout, by_roles: ByRoles? = none }

data ByRoles { origin: Origin, roles: List<Role>, reading: Reading }

// Where the roles came from.
type Origin =
  | shown      // They were on the screen before the text changed.
  | set_aside  // They had been set aside, and the text has changed where they lack a line.
  | chosen     // They were chosen for this very text.

// Picks the reading to show. Roles that lose are set aside if they know of lines still to come.
pub fn Readings.best(take self) -> Layout {
  Readings { by_counts, by_roles } = take self
  rival = take by_roles else return by_counts
  if rival.wins_over(by_counts) {
    // Each step of the history can have an outline, so one lists the roles only if they matter.
    is_same = rival.reading == by_counts.reading.value
    outline = Outline {
      format: by_counts.format,
      lines: if is_same { :by_counts } else { :by_roles(rival.roles) },
    }

    Layout {
      format: by_counts.format,
      reading: Frozen.of(rival.reading),
      is_trusted: true,
      outline: Frozen.of(outline),
    }
  } else if rival.reading.awaits_lines() {
    outline = Outline { format: by_counts.format, lines: :set_aside(rival.roles) }
    Layout { ..by_counts, outline: Frozen.of(outline) }
  } else {
    by_counts
  }
}

fn ByRoles.wins_over(self, by_counts: Layout) -> Bool {
  // How a text was typed has no bearing on whether it's valid.
  if by_counts.reading.is_valid() or @reading.is_valid() { return false }
  if @origin is :chosen { return true }

  // Otherwise the roles are kept unless the counts make more sense of the text. Where lines look
  // alike, a wrong count can line up by chance, so lining up isn't enough.
  @reading.misfits <= by_counts.reading.misfits
    and not (by_counts.is_trusted and by_counts.reading.problems.size <= @reading.problems.size)
}

fn Layout.by_counts(format: Frozen<Format>, text: [u8]) -> Layout {
  reading = checker.check(format.value, text)
  Layout {
    format,
    is_trusted: reading.is_lined_up() or text.is_empty(),
    reading: Frozen.of(reading),
  }
}

fn ByRoles.new(origin: Origin, format: Format, text: [u8], take roles: List<Role>) -> ByRoles {
  ByRoles { origin, reading: checker.check(format, text, roles), roles }
}

// Most keys leave every count right and every line in its role, and then one reading is enough.
fn Layout.is_lined_up_as(self, roles: [Role]) -> Bool { @is_trusted and @reading.roles() == roles }

// Weighs the counts against some roles, for a text in which no line has come or gone since.
fn Layout.or_by_roles(take self, origin: Origin, text: [u8], roles: [Role]) -> Layout {
  if @is_lined_up_as(roles) { return self }
  by_roles = ByRoles.new(origin, @format.value, text, copy roles)
  Readings { by_counts: self, by_roles }.best()
}

// If the text has been edited under this format before, its lines are what they were then.
pub fn Layout.recall(format: Frozen<Format>, text: [u8], outline: Frozen<Outline>?) -> Layout {
  by_counts = Layout { ..Layout.by_counts(format, text), outline }
  known = outline else return by_counts
  if known.format != format { return by_counts }
  match known.lines {
    :by_counts => Layout { ..by_counts, is_trusted: true }
    :by_roles(roles) => by_counts.or_by_roles(:chosen, text, roles)
    :set_aside(_) => by_counts
  }
}

// For a text whose counts have just been changed to suit these roles.
pub fn Layout.after_recount(self, text: [u8], roles: [Role]) -> Layout {
  Layout.by_counts(@format, text).or_by_roles(:chosen, text, roles)
}

// For a text that has only had its spacing mended, or lost lines from its end.
pub fn Layout.after_cleaning(self, text: [u8]) -> Layout {
  by_counts = Layout.by_counts(@format, text)
  if @is_trusted { by_counts.or_by_roles(:shown, text, @reading.roles()) } else { by_counts }
}

// Returns the ways to read the text `after` an edit, where this is the layout of the text `before`.
// `new_roles` is for the lines that the edit adds. If it's empty, their place decides.
pub fn Layout.readings_after(
  self,
  place: Place,
  before: [u8],
  after: [u8],
  new_roles: [Role],
) -> Readings {
  by_counts = Layout.by_counts(@format, after)

  // Lines that are pasted into an empty test are no better known than those of a file just opened.
  is_whole_paste = before.is_empty() and place.added_lines > 1
  by_roles: ByRoles? = if new_roles.is_empty() and @set_aside_for(place, before) is some(awaiting) {
    @carry(:set_aside, awaiting, place, after, [])
  } else if @is_trusted and not is_whole_paste and not by_counts.is_lined_up_as(@reading.roles()) {
    @carry(:shown, @reading.value, place, after, new_roles)
  } else {
    none
  }

  Readings { by_counts, by_roles }
}

// Returns the reading that the counts should follow. There's one only if the lines that were shown
// have been followed through the edit.
pub fn Readings.followed(self) -> read Reading? {
  if @by_roles is some(rival) and rival.origin is :shown { rival.reading } else { none }
}

// Returns the roles in that reading. This frees both readings, which are many times the text's
// size.
pub fn Readings.into_followed_roles(take self) -> List<Role> {
  (@followed() else panic("the lines were followed")).roles()
}

// Returns the reading by the roles that were set aside, if the edit adds a line where they lack
// one, or goes on with the line above.
fn Layout.set_aside_for(self, place: Place, before: [u8]) -> Reading? {
  outline = try @outline
  :set_aside(roles) = outline.lines else return none
  if outline.format != @format or place.added_lines < 0 { return none }
  reading = checker.check(@format.value, before, roles)
  is_at_gap = if place.added_lines > 0 {
    reading.gaps.has(place.line) or awaited_between(reading, place.line) is not none
  } else {
    reading.gaps.has(Size(place.line + 1))
  }

  if is_at_gap { reading } else { none }
}

// Reads the edited text, with each line in the role that it had `before`.
fn Layout.carry(
  self,
  origin: Origin,
  before: Reading,
  place: Place,
  text: [u8],
  new_roles: [Role],
) -> ByRoles {
  (roles, added) = (before.roles(), place.added_lines)
  at = min(place.line, roles.size)
  if added <= 0 or not new_roles.is_empty() {
    kept_from = min(at + max(-added, 0), roles.size)
    return ByRoles.new(origin, @format.value, text, roles[..at] + new_roles + roles[kept_from..])
  }

  // One new line may be blank so far, but several can show which role fits them.
  choices = roles_for_new_line(before, at, place.caret_line)
  tries = choices.first_items(if added == 1 { 1 } else { choices.size }).map(role => {
    ByRoles.new(origin, @format.value, text, roles[..at] + List.filled(added, role) + roles[at..])
  })

  tries.min_by(tried => tried.reading.misfits) else panic("a new line has some role")
}

// Returns what a line could be if it were inserted above line `at`, the likeliest first. That's a
// line which is missing there, or else a pass that a count is waiting for, or else a new pass of
// the innermost repeat. Between two repeats, it joins the one that the caret was in.
fn roles_for_new_line(reading: Reading, at: Size, caret_line: Size) -> List<Role> {
  // As in any pass that's added, a line that the one before it lacks is filled first.
  if awaited_between(reading, at) is some(first_rule) { return [:added(first_rule)] }

  var repeats = List<((Bool, Int, Bool), Role)>()
  for group in reading.groups {
    :passes(first_rule, depth) = group.counted else continue
    if reading.begins_pass(group, at) or at == group.end_line {
      is_awaited = group.is_ahead() and at > group.first_line
      has_caret = group.first_line <= caret_line < group.end_line
      repeats.push(((not is_awaited, -depth, not has_caret), :added(first_rule)))
    }
  }

  var roles = repeats.sorted_by(repeat => repeat.0).map(repeat => repeat.1)
  if reading.gaps.has(at) { roles.insert(0, :open) }
  if not roles.is_empty() { return roles }
  if reading.lines.get(at) is some(line) and line.role is not :open { [:stray] } else { [:open] }
}

// Returns the first rule of a repeat whose count is ahead, if line `at` is between two of its
// passes.
fn awaited_between(reading: Reading, at: Size) -> Size? {
  group = try reading.groups.first_where(
    one => one.is_ahead() and at > one.first_line and reading.begins_pass(one, at)
  )

  if group.counted is :passes(first_rule, _) { first_rule } else { none }
}
