// Turns what a call reported into an Edit, and applies that to the draft.

part of mentions

// Takes typing, which is an insertion, a deletion, an edit that replaces the selection, or a
// completion. It's cut short if it doesn't fit. A completion writes all of `start..end` back, and
// only adds what follows that in `text`.
fn Draft.apply_typing(edit self, start: Size, end: Size, text: Str, is_completion: Bool = false) {
  require start <= end and @text.is_boundary(start) and @text.is_boundary(end)
  require not is_completion
    or (text.starts_with(@text[start..end]) and text.is_boundary(end - start))
  claim if not is_completion { @has_typed(old self, start, end, text) }
  claim @has_recorded(old self)

  from = if is_completion { end } else { start }
  whole = @widened_edit(start, end, text, from, end)
  written = @start_that_fits(text, whole.end - whole.start)
  if from == end and written.size == end - start {
    @set_selection(end, end)  // It deletes nothing and adds nothing, so it cuts no reference.
  } else {
    @splice(Edit { ..whole, written, caret: whole.start + written.size })
  }
}

// Takes a range that a keyboard wrote again, and keeps the references that it only wrote back. If
// its change only adds at the end, it's a completion. Otherwise it's a correction, and goes in
// whole or not at all, since cutting it would spoil what was there.
fn Draft.apply_rewrite(edit self, start: Size, end: Size, text: Str) {
  require start <= end and @text.is_boundary(start) and @text.is_boundary(end)
  require text != @text[start..end]
  claim @has_rewritten(old self, start, end, text, (old self).change_in_rewrite(start, end, text))
  claim @has_recorded(old self)

  change = @change_in_rewrite(start, end, text)
  (from, to) = (start + change.start, start + change.end)
  if from == end {
    @apply_typing(start, end, text, is_completion: true)
  } else {
    correction = @widened_edit(start, end, text, from, to)
    if @fits(text, correction.end - correction.start) { @splice(correction) }
  }
}

// Takes a box's whole contents that no typing explains. That's a correction, so it goes in whole or
// not at all. Its change is only a guess, so it's never widened. `caret` is in `text`.
fn Draft.correct_contents(edit self, text: Str, caret: Size) {
  require text.is_boundary(caret)
  claim @has_corrected_contents(old self, text, caret, (old self).change_in_contents(text))
  claim @has_recorded(old self)

  if @fits(text, @text.size) {
    changes.Change { start, end, inserted } = @change_in_contents(text)
    @splice(Edit { start, end, written: inserted, reported: (start, end), caret })
  }
}

// Returns what changed in a range that a keyboard wrote again, with positions that count from
// `start`. A keyboard types and deletes at the range's end, so that reading comes first, unless it
// would start inside a reference.
fn Draft.change_in_rewrite(self, start: Size, end: Size, written: Str) -> changes.Change {
  from written
  require start <= end and @text.is_boundary(start) and @text.is_boundary(end)
  claim result.turns(@text[start..end], written) and result.is_smallest(@text[start..end], written)

  if changes.at_end(@text[start..end], written) is some(change)
      and @edge_before(start + change.start) == start + change.start {
    return change
  }

  @smallest_change(start, end, written)
}

// Returns what changed in a box's whole contents.
internal fn Draft.change_in_contents(self, text: Str) -> changes.Change {
  from text

  @smallest_change(0, @text.size, text)
}

// Returns the smallest change that turns the text of `start..end` into `written`, with positions
// that count from `start`.
//
// In "@Al @Bo", deleting "@Al " gives the same text as deleting "Al @". A trigger belongs with what
// follows it, so this takes the earliest reading, unless a later one avoids cutting a reference.
fn Draft.smallest_change(self, start: Size, end: Size, written: Str) -> changes.Change {
  from written
  require start <= end and @text.is_boundary(start) and @text.is_boundary(end)
  claim result.turns(@text[start..end], written) and result.is_smallest(@text[start..end], written)
  claim every each in @references {
    if each.start < start + result.start < each.end() and each.end() <= end {
      not written.bytes.starts_with(@text.bytes[start..each.end()])
    }
  }

  replaced = @text[start..end]
  earliest = changes.smallest(replaced, written, 0)
  edge = @edge_after(start + earliest.start) - start
  if edge <= replaced.size and written.starts_with(replaced[..edge]) {
    changes.smallest(replaced, written, edge)
  } else {
    earliest
  }
}

// Returns the edit that puts all of `written` in place of `start..end`, of which only `from..to`
// changes. Under :remove, its range takes in all of any reference that this change cuts.
fn Draft.widened_edit(self, start: Size, end: Size, written: Str, from: Size, to: Size) -> Edit {
  from written
  require start <= from <= to <= end <= @text.size and (from - start) + (end - to) <= written.size
  require written.is_boundary(from - start) and written.is_boundary(written.size - (end - to))

  // Between its head and its tail, it has just the references that the change touches.
  claim every each in @references {
    each.overlaps(result.start + result.head, result.end - result.tail) == each.overlaps(from, to)
  }

  (first, last) = match @on_cut {
    :to_text => (start, end)
    :remove => (min(start, @edge_before(from)), max(end, @edge_after(to)))
  }

  // What's written back at each end is left in place, unless that end was widened.
  head = if first < start { 0 } else { from - start }
  tail = if last > end { 0 } else { end - to }
  caret = first + written.size
  Edit { start: first, end: last, written, reported: (start, end), caret, head, tail }
}

// These move a position that's inside a reference out to one of its edges.
fn Draft.edge_before(self, at: Size) -> Size {
  claim result == @widened_start(at)
  claim if @text.is_boundary(at) { @text.is_boundary(result) }

  @references.first_where(reference => reference.overlaps(at, at))?.start else at
}

fn Draft.edge_after(self, at: Size) -> Size {
  claim result == @widened_end(at)
  claim if @text.is_boundary(at) { @text.is_boundary(result) }

  @references.first_where(reference => reference.overlaps(at, at))?.end() else at
}

// Every edit goes through here, once it's known to fit. What's left of a reference that it cuts is
// plain text. If there's a value, what's written is the label of a reference to it.
fn Draft.splice(edit self, planned: Edit, take value: Value? = none) {
  require planned.is_valid_for(@text)
  require @max_bytes is not some(limit)
    or @text.size - (planned.end - planned.start) + planned.written.size <= limit
  require value is none
    or (planned.reported is none
      and not planned.written.is_empty()
      and planned.head + planned.tail == 0)

  spec moved = dismissals.after_edit(old @dismissed, old @text, (old self).selection(), planned)

  claim @text.bytes
    == (old @text).bytes[..planned.start] + planned.written.bytes + (old @text).bytes[planned.end..]
  claim @caret == planned.caret and @anchor == @caret
  claim @has_kept_others(old self, planned.start + planned.head, planned.end - planned.tail)
  claim if old value is none {
    @has_only_others(old self, planned.start + planned.head, planned.end - planned.tail)
  }

  claim every at in @dismissed { moved.has(at) }
  claim every at in moved {
    @is_dismissed(at)
      or (planned.start <= at < planned.start + planned.written.size and @is_covered(at))
  }

  claim if old value is some(accepted) { @has_reference(planned.start, planned.written, accepted) }
  claim if old value is not none
      and every each in old @references { not each.overlaps(planned.start, planned.end) } {
    @references.size == old @references.size + 1
  }

  claim if old value is none { @has_recorded(old self) } else { @has_made_step(old self) }

  // First work out all that needs the draft as it was, and then change it.
  stroke = @stroke(planned)
  effect = if stroke is none { planned } else { planned.bare_stroke() }
  patch = @patch(effect, value)
  is_step = patch.changes(@text)
  way_back = @way_back(effect)
  carried = dismissals.after_edit(@dismissed, @text, @selection(), planned)

  inverse = patch.apply(edit @text, edit @references)
  stop = planned.start + planned.written.size
  @dismissed = dismissals.outside_references(carried, planned.start, stop, @references)
  (@anchor, @caret) = (planned.caret, planned.caret)
  if is_step {
    step = way_back.step(inverse, @text, @references, @dismissed, @caret)
    prove step.is_sound() and history.undoes(step, stroke, @caret)
    prove (old self).keeps_dismissals_before(effect.start, planned, @dismissed)
    @history.record(step, stroke)
  } else {
    @history.row = none
  }
}

// Returns the patch that makes the edit, and takes out the references that it touches.
fn Draft.patch(self, planned: Edit, take value: Value?) -> Patch<Value> {
  require planned.has_valid_ranges(@text)
  claim result.start == planned.start + planned.head and result.end == planned.end - planned.tail
  claim result.text.bytes
    == planned.written.bytes[planned.head..planned.written.size - planned.tail]
  claim result.is_valid_for(@text, @references) and result.takes_overlapping(@references)
  claim match old value {
    some(accepted) => result.references.size == 1
      and result.references[0].start == result.start
      and result.references[0].label == result.text
      and identical(result.references[0].value, accepted)
    none => result.references.size == 0
  }

  (start, end) = (planned.start + planned.head, planned.end - planned.tail)
  text = planned.written[planned.head..planned.written.size - planned.tail]
  (first, last) = @overlapping(start, end)
  var references = List<Reference<Value>>()
  if take value is some(accepted) {
    references.push(Reference { start, label: text, value: accepted })
  }

  Patch { start, end, text, first, last, references }
}

// The indexes of the references that overlap `start..end`, as a range.
fn Draft.overlapping(self, start: Size, end: Size) -> (Size, Size) {
  require start <= end
  claim result.0 <= result.1 <= @references.size
  claim every index, each in @references {
    (index < result.0) == (each.start + each.label.size <= start)
      and (index >= result.1) == (each.start >= end)
  }

  first = @references.partition_point(each => each.end() <= start)
  (first, @references.partition_point(each => each.start < end))
}
