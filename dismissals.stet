// What becomes of a dismissed trigger through an edit, an undo or a redo. A draft keeps the
// position of each one.
//
// - If it's outside the edited range, it moves with its text.
// - If it's inside, it's forgotten, unless the edit writes it back.
// - If undo or redo brings it back, it's dismissed if it was when it went.
// - A trigger in a reference is never dismissed.

import ./edits { Edit }
import ./messages { Reference, is_covered }
import ./triggers { char_at }

// Returns where an edit takes the dismissed triggers, from the draft as it is before the edit. Pass
// them through `outside_references` afterward, since one may land in a reference that was kept.
// allow(slow-guard): it goes through the dismissals anyway.
pub fn after_edit(
  dismissed: [Size],
  text: Str,
  selection: (Size, Size),
  planned: Edit,
) -> List<Size> {
  require planned.end <= text.size and dismissed.all(at => at < text.size)
  claim every was in dismissed { has_each_place(result, was, text, selection, planned) }
  claim every at in result {
    any was in dismissed { is_taken_to(was, at, text, selection, planned) }
  }

  Edit { start, end, written, .. } = planned
  var moved = List<Size>()
  for index, at in dismissed {
    if at < start {
      moved.push(at)
    } else if at >= end {
      moved.push(start + written.size + (at - end))
    } else if rewritten_range(planned, selection) is some((from, to)) and from <= at < to {
      places = counterparts(text, from, at, written, written.size)
      for done, place in places {
        invariant every was in dismissed[..index] {
          has_each_place(moved, was, text, selection, planned)
        }

        invariant every each in places[..done] {
          any kept in moved { kept == start + each }
        }

        moved.push_unique(start + place)
      }
    }
  }

  moved
}

// Autocorrect and phone keyboards replace whole words to change part of one. That writes the same
// trigger back, which isn't a new one unless the user selected it and typed it again. Returns the
// range whose triggers the edit may write back, which an acceptance or a deletion doesn't have.
fn rewritten_range(planned: Edit, selection: (Size, Size)) -> (Size, Size)? {
  range = try planned.reported
  if range == selection or planned.written.is_empty() { none } else { range }
}

// Leaves out each position in `start..end` that a reference covers, since the trigger there is that
// reference's own.
pub fn outside_references<Value: Owned>(
  take positions: List<Size>,
  start: Size,
  end: Size,
  references: [Reference<Value>],
) -> List<Size> {
  claim every at in result {
    (old positions).has(at) and not (start <= at < end and is_covered(at, references))
  }

  claim every at in old positions {
    result.has(at) or (start <= at < end and is_covered(at, references))
  }

  positions.retain(at => not (start <= at < end and is_covered(at, references)))
  positions
}

// What an undo step does to the dismissals. Those go by all of the edited range, while its patch
// leaves out what was only written back.
pub data Route {
  start: Size,  // Where the edited range starts.
  typed: Size,  // The size of the text that the edit wrote.
  here: Side,
  there: Side,
}

// The draft on one side of a step.
pub data Side {
  end: Size,  // Where the edited range ends.

  // A trigger in this range may have been written back in the other side's. Both are empty if the
  // edit could write nothing back.
  rewritten: (Size, Size) = (0, 0),

  // The dismissed triggers that the step didn't just leave in place, when it was last taken.
  dismissed: List<Size> = [],
} where rewritten.0 <= rewritten.1 <= end

// Returns the route that undoes an edit, from the draft as it is before the edit. Call `set_here`
// on it afterward.
pub fn Route.undoing(
  planned: Edit,
  dismissed: [Size],
  text: Str,
  selection: (Size, Size),
) -> Route {
  require planned.end <= text.size

  Edit { start, end, written, .. } = planned
  var here = Side { end: start + written.size }
  var there = Side { end, dismissed: in_range(dismissed, start, end) }
  if rewritten_range(planned, selection) is some(range) {
    here.rewritten = (start, here.end)
    there.rewritten = range
  }

  Route { start, typed: written.size, here, there }
}

// Notes which triggers are dismissed on the side that the draft has just come to.
pub fn Route.set_here(edit self, dismissed: [Size]) {
  @here.dismissed = in_range(dismissed, @start, @here.end)
}

// Makes a route that undoes a row of keys, or of backspaces, undo the next one too. The row now
// starts at `start`.
pub fn Route.join(edit self, take next: Route, start: Size) {
  @start = start
  @here = next.here
  @there.dismissed.append(next.there.dismissed)
}

// Takes the dismissals from `here` to `there`, and returns the route that leads back. The message
// is there already, so `before` is what `here.rewritten_in` gave before it changed.
// allow(slow-guard): it goes through the dismissals anyway.
pub fn Route.follow<Value: Owned>(
  take self,
  edit dismissed: List<Size>,
  before: [u8],
  text: Str,
  references: [Reference<Value>],
) -> Route {
  require @there.end <= text.size and dismissed.all(at => Size.of(@there.end + at) is not none)
  claim if messages.are_in_order(references) and old @start <= min(old @here.end, old @there.end) {
    (old self).carries(old dismissed, dismissed, before, text, references)
  }

  // A trigger that's left in place still goes, if a reference comes back around it.
  gone = dismissed.filter(at => @moved(at) is not some(place) or is_covered(place, references))
  var carried = @brought_back(dismissed, before, @there.rewritten_in(text))
  carried.append(dismissed.filter_map(at => @moved(at)))
  dismissed = outside_references(carried, 0, text.size, references)

  Route { start, typed, here, there } = take self
  var back = Route { start, typed, here: there, there: Side { ..here, dismissed: gone } }
  back.set_here(dismissed)
  back
}

pub fn Side.rewritten_in(self, text: Str) -> [u8] {
  from text
  require @end <= text.size

  text.bytes[@rewritten.0..@rewritten.1]
}

// Where the step takes a position that's outside the edited range.
inline fn Route.moved(self, at: Size) -> Size? {
  if at < @start { at } else if at >= @here.end { @there.end + (at - @here.end) } else { none }
}

// The dismissed triggers that the step brings back or writes back. `before` and `after` are the two
// rewritten texts.
fn Route.brought_back(self, dismissed: [Size], before: [u8], after: [u8]) -> List<Size> {
  require after.size == @there.rewritten.1 - @there.rewritten.0
  claim every at in result {
    @there.dismissed.has(at) or any was in dismissed { @writes_back(was, at, before, after) }
  }

  claim @has_new_dismissals(result, dismissed, before, after)
  claim every at in @there.dismissed {
    result.has(at) or @is_typed_over(at, dismissed, before, after)
  }

  // Those that were dismissed there still are, unless one was written back and then typed over.
  var found = copy @there.dismissed
  for at in @here.dismissed.filter(each => not dismissed.has(each)) {
    places = @written_back(at, before, after)
    found.retain(place => not places.has(place))
  }

  for index, at in dismissed {
    invariant @has_new_dismissals(found, dismissed[..index], before, after)

    // A trigger may have two places. If the step brought its dismissal here, that only goes back to
    // where it came from, or it would spread with each undo and redo.
    places = @written_back(at, before, after)
    for done, place in places {
      invariant every each in places[..done] { found.has(each) or @here.dismissed.has(at) }

      if @there.dismissed.has(place) or not @here.dismissed.has(at) { found.push_unique(place) }
    }
  }

  found
}

// The places on the other side that could be the trigger at `at`, if the edit wrote it back.
fn Route.written_back(self, at: Size, before: [u8], after: [u8]) -> List<Size> {
  require after.size == @there.rewritten.1 - @there.rewritten.0
  claim every place in result { @writes_back(at, place, before, after) }
  claim every place in @there.rewritten.0..@there.rewritten.1 {
    if @writes_back(at, place, before, after) { result.has(place) }
  }

  (start, end) = @here.rewritten
  if not (start <= at < end) { return [] }
  places = counterparts(before, 0, at - start, after, @typed)
  places.map(place => @there.rewritten.0 + place)
}

// `written` replaces some of `before`, from `start` on. Returns where it may have the character
// that was at `at`: in place, or shifted by a correction, and so after as many of that character as
// before. Those can differ, and nothing says which is right, so both are returned. `typed` is
// the size of the edit's new text, which is `written` unless the edit is being undone.
fn counterparts(before: [u8], start: Size, at: Size, written: [u8], typed: Size) -> List<Size> {
  claim every place in result {
    place < written.size and is_counterpart(before, start, at, written, typed, place)
  }

  claim every place in 0..written.size {
    if is_counterpart(before, start, at, written, typed, place) { result.has(place) }
  }

  character = decoded(before, at) else return []
  var earlier = 0
  for place in start..at {
    invariant earlier == count_in(before, start, place, character)

    if decoded(before, place) == character { earlier += 1 }
  }

  // A character by itself was typed, and isn't a correction.
  can_shift = typed > character.utf8_size()
  var places = List<Size>(), seen = 0
  for place in 0..written.size {
    invariant seen == count_in(written, 0, place, character)
    invariant every each in 0..place {
      if is_counterpart(before, start, at, written, typed, each) { places.has(each) }
    }

    if decoded(written, place) != character { continue }
    if place == at - start or (can_shift and seen == earlier) { places.push(place) }
    seen += 1
  }

  places
}

fn decoded(text: [u8], at: Int) -> Char? {
  claim result == char_at(text, at)

  text.decode_char(at)?.0
}

fn in_range(positions: [Size], start: Size, end: Size) -> List<Size> {
  positions.filter(at => start <= at < end)
}

// The claims above are written in terms of these definitions, which are never compiled.

// Each position is in the text, and outside the references.
pub spec fn are_plain<Value: Owned>(
  positions: [Size],
  text: [u8],
  references: [Reference<Value>],
) -> Bool {
  every at in positions {
    at < text.size and every each in references { not each.covers(at) }
  }
}

// The edit takes the dismissal at `was` to `at`.
spec fn is_taken_to(was: Int, at: Int, text: [u8], selection: (Size, Size), planned: Edit) -> Bool {
  if was < planned.start { return at == was }
  if was >= planned.end {
    return at == was + planned.written.size - (planned.end - planned.start)
  }

  is_written_back(was, at - planned.start, text, selection, planned)
}

// `moved` has each place that the edit takes the dismissal at `was` to.
spec fn has_each_place(
  moved: [Size],
  was: Int,
  text: [u8],
  selection: (Size, Size),
  planned: Edit,
) -> Bool {
  if was < planned.start {
    return any at in moved { at == was }
  }

  if was >= planned.end {
    return any at in moved {
      at == was + planned.written.size - (planned.end - planned.start)
    }
  }

  every place in 0..planned.written.size {
    if is_written_back(was, place, text, selection, planned) {
      any at in moved { at == planned.start + place }
    }
  }
}

// The edit writes the trigger at `was` back, at `place` in its new text.
spec fn is_written_back(
  was: Int,
  place: Int,
  text: [u8],
  selection: (Size, Size),
  planned: Edit,
) -> Bool {
  (from, to) = planned.reported else return false
  from <= was < to
    and (from, to) != selection
    and is_counterpart(text, from, was, planned.written, planned.written.size, place)
}

pub spec fn is_counterpart(
  before: [u8],
  start: Int,
  at: Int,
  written: [u8],
  typed: Int,
  place: Int,
) -> Bool {
  character = char_at(before, at) else return false
  char_at(written, place) == character
    and (place == at - start
      or (typed > character.utf8_size()
        and count_in(written, 0, place, character) == count_in(before, start, at, character)))
}

spec fn count_in(text: [u8], start: Int, end: Int, character: Char) -> Int {
  decreases max(end - start, 0)

  if end <= start { return 0 }
  count_in(text, start, end - 1, character)
    + if char_at(text, end - 1) == character { 1 } else { 0 }
}

pub spec fn Side.is_valid_for(self, start: Int, text: [u8]) -> Bool {
  start <= @end <= text.size and every at in @dismissed { at < text.size }
}

// The step takes the trigger at `was` to `at`, by writing it back.
spec fn Route.writes_back(self, was: Int, at: Int, before: [u8], after: [u8]) -> Bool {
  @here.rewritten.0 <= was < @here.rewritten.1
    and is_counterpart(before, 0, was - @here.rewritten.0, after, @typed, at - @there.rewritten.0)
}

// The step leaves the trigger at `was` in place, which is `at` on the other side.
spec fn Route.leaves(self, was: Int, at: Int) -> Bool {
  if was < @start { at == was } else { was >= @here.end and at == was + @there.end - @here.end }
}

// `found` has each place that the step writes a trigger back to, if it was dismissed since.
spec fn Route.has_new_dismissals(
  self,
  found: [Size],
  dismissed: [Size],
  before: [u8],
  after: [u8],
) -> Bool {
  every was in dismissed {
    every at in @there.rewritten.0..@there.rewritten.1 {
      if not @here.dismissed.has(was) and @writes_back(was, at, before, after) { found.has(at) }
    }
  }
}

// The step wrote the dismissed trigger at `at` back, and another has been typed over it since.
spec fn Route.is_typed_over(self, at: Int, dismissed: [Size], before: [u8], after: [u8]) -> Bool {
  any was in @here.dismissed {
    not dismissed.has(was) and @writes_back(was, at, before, after)
  }
}

// Taking the step with `earlier` dismissed leaves just `later` dismissed, in the message that has
// `text` and `references`. `before` is the text that was rewritten.
pub spec fn Route.carries<Value: Owned>(
  self,
  earlier: [Size],
  later: [Size],
  before: [u8],
  text: [u8],
  references: [Reference<Value>],
) -> Bool {
  after = text[@there.rewritten.0..@there.rewritten.1]
  (every at in later {
    @there.dismissed.has(at)
      or any was in earlier { @leaves(was, at) or @writes_back(was, at, before, after) }
  })
    and every at in 0..text.size {
      is_kept = any was in earlier {
        @leaves(was, at) or (@writes_back(was, at, before, after) and not @here.dismissed.has(was))
      }

      is_back = @there.dismissed.has(at) and not @is_typed_over(at, earlier, before, after)
      is_plain = every each in references { not each.covers(at) }
      if is_plain and (is_kept or is_back) { later.has(at) }
    }
}

// The step was made as `earlier` became `later`, and has what it needs to give `earlier` back.
pub spec fn Route.remembers(self, earlier: [Size], later: [Size]) -> Bool {
  @lists_only(earlier, later) and every was in earlier { @gives_back(was, later) }
}

pub spec fn Route.lists_only(self, earlier: [Size], later: [Size]) -> Bool {
  (every at in @here.dismissed { later.has(at) })
    and every at in @there.dismissed { earlier.has(at) }
}

pub spec fn Route.gives_back(self, was: Size, later: [Size]) -> Bool {
  @there.dismissed.has(was) or any at in later { @leaves(at, was) }
}
