// Mentions inside a message. Tell a Draft about each edit and caret move in a text box, and it says
// which query is open. Accepting a suggestion turns that query into a reference, which holds a
// value of your own type. Undo and redo bring references back with their values.
//
// Every position is a byte offset into the draft's UTF-8 text, and a range leaves out its end.

pub module

// Keep `proved require` out of this module and its imports. With one, an importer's release doesn't
// use Draft's claims to rule out its guards, and fails. test/importer.sh checks that it passes.
must not panic

import ./changes
import ./dismissals { Route }
import ./edits { Edit }
import ./history { History, Stroke }
import ./messages { are_in_order, is_message }
import ./patches { Patch }
import ./steps { Snapshot, Step }
import ./triggers as rules

pub type WordCount = rules.WordCount
pub type Boundary = rules.Boundary
pub type Trigger = rules.Trigger
pub type Query = rules.Query
pub type Reference<Value: Owned> = messages.Reference<Value>
pub type StepCount = history.StepCount
pub type ByteCount = Int where it >= 0

// What becomes of a reference when an edit changes part of it.
pub type OnCut = remove | to_text

pub type TriggerError = repeated(Char) | whitespace(Char)

TriggerError is Shown {
  fn text(self) -> Text {
    match self {
      :repeated(character) => "the trigger {character} is declared twice"
      :whitespace(character) => "U+{Int(character).hex(4)} is whitespace, so it can't be a trigger"
    }
  }
}

// A position was outside the text or inside a character, or a range ended before it started.
pub data BadRange { start: Int, end: Int }

BadRange is Shown {
  fn text(self) -> Text {
    "{@start}..{@end} isn't a range of whole characters in the text"
  }
}

pub data NoQuery {}

NoQuery is Shown {
  fn text(self) -> Text { "no query is open" }
}

// A reference with no label would notify someone who can't be seen in the message.
pub data EmptyLabel {}

EmptyLabel is Shown {
  fn text(self) -> Text { "a reference needs a label" }
}

// A label doesn't fit the limit. Part of one could read as someone else, and would notify nobody.
pub data NoRoom {}

NoRoom is Shown {
  fn text(self) -> Text { "the message has no room for that label" }
}

// A part of the message. A reference has its label and its value.
pub type Piece<Value: Owned> = text(Text) | reference(Text, Value)

// A message that's being written.
pub type Draft<Value: Owned> {
  triggers: List<Trigger>,
  on_cut: OnCut,
  max_bytes: ByteCount?,
  pub readonly text: Text = "",
  pub readonly anchor: Size = 0,  // The selection's other end. It's at the caret if there's none.
  pub readonly caret: Size = 0,
  pub readonly references: List<Reference<Value>> = [],  // In the order of the text.
  dismissed: List<Size> = [],  // The position of each trigger whose query was dismissed.
  history: History<Value>,
}
  // A reference is never left in part: the text shows its whole label, which no other shares.
  claim every reference in @references { reference.is_shown_in(@text.bytes) }
  claim are_in_order(@references)
  claim every at in @dismissed {
    at < @text.size and every each in @references { not each.covers(at) }
  }
  claim @text.is_boundary(@anchor) and @text.is_boundary(@caret)
  claim every trigger in @triggers { not trigger.character.is_space() }

  // Every step that's kept leads to a whole message, from the one that it would be taken in.
  claim history.lead_from(@history.past.items(), @text.bytes, @references)
  claim history.lead_from(@history.future.items(), @text.bytes, @references)
  claim @history.is_row_at(@caret)
    and @history.past.size + @history.future.size <= @history.max_steps

  // The text is never over the limit, and no undo or redo could take it there.
  claim is_within_limit(@max_bytes, @text.size)
  claim every step in @history.past.items() { is_within_limit(@max_bytes, step.target.size()) }
  claim every step in @history.future.items() { is_within_limit(@max_bytes, step.target.size()) }
  claim every method {
    identical(@triggers, old @triggers)
      and @on_cut == old @on_cut
      and @max_bytes == old @max_bytes
      and @history.max_steps == old @history.max_steps
  }

// Starts an empty message, whose latest `max_steps` steps can be undone. With `max_bytes`, the text
// never gets longer than that: typing is cut short, and any other edit goes in whole or not at all.
pub fn Draft.new(
  take triggers: List<Trigger>,
  on_cut: OnCut = :remove,
  max_steps: StepCount = 100,
  max_bytes: ByteCount? = none,
) -> Draft<Value> fails TriggerError {
  claim succeeds == are_valid(old triggers)
  claim if succeeds {
    identical(result.triggers, old triggers)
      and result.on_cut == on_cut
      and result.max_bytes == max_bytes
  }

  claim if succeeds { result.text.is_empty() and result.dismissed.is_empty() }
  claim if succeeds {
    result.max_steps() == max_steps and not result.can_undo() and not result.can_redo()
  }

  var seen = Set<Char>()
  for index, trigger in triggers {
    invariant every character: Char {
      seen.has(character) == any each in triggers[..index] { each.character == character }
    }

    if trigger.character.is_space() { fail :whitespace(trigger.character) }
    if seen.has(trigger.character) { fail :repeated(trigger.character) }
    seen.add(trigger.character)
  }

  Draft { triggers, on_cut, max_bytes, history: History { max_steps } }
}

// Returns how many more bytes the text has room for, or none if the draft has no limit.
pub fn Draft.bytes_left(self) -> Int? {
  claim (result is none) == (@max_bytes is none)
  claim if result is some(left) { left >= 0 and @max_bytes == @text.size + left }

  limit = try @max_bytes
  limit - @text.size
}

// Returns the message in order. No piece is empty, and no two text pieces are neighbors.
pub fn Draft.pieces<Value: Owned + Copy>(self) -> List<Piece<Value>> {
  claim spelled(result) == @text.bytes
  claim lists(result, @references)
  claim are_tidy(result)

  var pieces = List<Piece<Value>>(), done = 0
  for index, reference in @references {
    invariant 0 <= done <= @text.size and spelled(pieces) == @text.bytes[..done]
    invariant lists(pieces, @references[..index])
    invariant are_tidy(pieces) and pieces.last() is not some(:text(_))

    if done < reference.start { pieces.push(:text(@text[done..reference.start])) }
    pieces.push(:reference(reference.label, reference.value))
    done = reference.end()
  }

  if done < @text.size { pieces.push(:text(@text[done..])) }
  pieces
}

// Starts over with a saved message, or with none, and puts the caret at its end. It forgets every
// step. A message that's over the limit loses its end, which may cut a reference.
pub fn Draft.load(edit self, take pieces: List<Piece<Value>>) fails EmptyLabel {
  claim fails == any piece in old pieces { piece is :reference(label, _) and label.is_empty() }
  claim if fails { identical(self, old self) }
  claim if succeeds and @has_room_for(spelled(old pieces).size) {
    @text.bytes == spelled(old pieces) and lists(old pieces, @references)
  }

  claim if succeeds and @max_bytes is some(limit) {
    any all: List<Reference<Value>> {
      lists(old pieces, all)
        and is_cut_from(spelled(old pieces), all, limit, @on_cut, @text.bytes, @references)
    }
  }

  claim if succeeds {
    @dismissed.is_empty() and @caret == @text.size and @anchor == @caret
  }

  claim if succeeds { not @can_undo() and not @can_redo() }

  var text = "", references = List<Reference<Value>>()
  for piece in take pieces {
    match take piece {
      :text(plain) => text.add(plain)
      :reference(label, value) => {
        if label.is_empty() { fail EmptyLabel {} }
        start = text.size
        text.add(label)
        references.push(Reference { start, label, value })
      }
    }
  }

  spec all = references
  prove text.bytes == spelled(old pieces) and lists(old pieces, all) and is_message(text, all)
  if @max_bytes is some(limit) { cut_end(edit text, edit references, limit, @on_cut) }

  @text = text
  @references = references
  @dismissed.clear()
  @history.clear()
  @caret = @text.size
  @anchor = @caret
}

// Shortens a message until it fits `limit`.
// allow(slow-guard): loading goes through the references anyway.
fn cut_end<Value: Owned>(
  edit text: Text,
  edit references: List<Reference<Value>>,
  limit: ByteCount,
  on_cut: OnCut,
) {
  require references.all(each => text.is_boundary(each.start))
  claim if is_message(old text, old references) {
    is_cut_from(old text, old references, limit, on_cut, text, references)
      and is_message(text, references)
  }

  claim text.size <= limit

  var end = start_within(text, limit).size
  whole = references.partition_point(each => each.end() <= end)
  if on_cut is :remove and references.get(whole) is some(next) { end = min(end, next.start) }
  text.truncate(end)
  references.truncate(whole)
}

// Returns the query that's being typed at the caret. There's none while text is selected.
pub fn Draft.query(self) -> Query? {
  claim every start in 0..@caret { (result?.start == start) == @is_open_at(start) }
  claim if result is some(open) { open.is_spelled_in(@text) and open.end == @caret }
  claim if result is some(open) {
    any each in @triggers { each.character == open.trigger }
  }

  claim if result is some(open) {
    not rules.is_inside_word(@triggers, @text.bytes[..@caret], open.start)
  }

  claim if result is some(open) {
    not rules.is_mark_at(@text, open.start + open.trigger.utf8_size())
  }

  if @anchor != @caret { return none }
  query = try rules.query_at_end(@triggers, @text[..@caret])
  if query.text.is_empty() and rules.starts_with_mark(@text[@caret..]) { return none }
  if @dismissed.has(query.start) { return none }
  if @references.any(reference => reference.overlaps(query.start, query.end)) { return none }
  query
}

// Replaces the open query, from its trigger to the caret, with a reference, and leaves the caret
// after it. The label is all that's shown, so start it with the trigger if you want that kept.
// If the label doesn't fit the limit, it's refused, and the query stays open.
pub fn Draft.accept(edit self, label: Str, take value: Value) fails NoQuery | EmptyLabel | NoRoom {
  claim succeeds
    == ((old self).query() is some(open)
      and not label.is_empty()
      and @has_room_for(old @text.size - (open.end - open.start) + label.size))
  claim if fails { identical(self, old self) }

  // When it succeeds, the message has that reference, with its whole label.
  claim if succeeds {
    (old self).query() is some(open) and @has_reference(open.start, label, old value)
  }

  claim if succeeds and (old self).query() is some(open) {
    @has_replaced(old self, open.start, open.end, label)
      and @has_kept_others(old self, open.start, open.end)
      and @references.size == old @references.size + 1
      and @has_moved_dismissals(old self, open.start, open.end, "", open.start)
  }

  claim @has_recorded(old self)

  query = @query() else fail NoQuery {}
  if label.is_empty() { fail EmptyLabel {} }

  (start, end) = (query.start, query.end)
  if @bytes_left() is some(left) and label.size - (end - start) > left { fail NoRoom {} }

  @splice(Edit { start, end, written: label, reported: none, caret: start + label.size }, value)
}

// Closes the open query, if there is one. It stays closed until its trigger is deleted or typed
// over, wherever the caret goes in the meantime.
pub fn Draft.dismiss(edit self) {
  claim @query() is none
  claim identical(self, Draft { ..old self, dismissed: @dismissed })
  claim @dismissed
    == if (old self).query() is some(open) { old @dismissed + [open.start] } else { old @dismissed }

  if @query() is some(query) { @dismissed.push(query.start) }
}

pub fn Draft.move_caret(edit self, caret: Int) fails BadRange {
  claim fails == not @text.is_boundary(caret)
  claim if fails { identical(self, old self) }
  claim if succeeds { @has_selected(old self, caret, caret) }

  @select(caret, caret)
}

// Selects the text between two positions, which may be in either order.
pub fn Draft.select(edit self, anchor: Int, caret: Int) fails BadRange {
  claim fails == not (@text.is_boundary(anchor) and @text.is_boundary(caret))
  claim if fails { identical(self, old self) }
  claim if succeeds { @has_selected(old self, anchor, caret) }

  check_range(@text, min(anchor, caret), max(anchor, caret))
  @set_selection(anchor, caret)
}

// Types or pastes at the caret, in place of any selection.
pub fn Draft.insert(edit self, inserted: Str) {
  claim @has_applied(old self, min(old @anchor, old @caret), max(old @anchor, old @caret), inserted)
  claim @has_recorded(old self)

  (start, end) = @selection()
  @apply_edit(start, end, inserted)
}

// Replaces `start..end`, and leaves the caret after what was inserted. To delete, insert "". If
// that removes a reference that it cut, more has changed than you asked for, so show `text` again.
// Phone keyboards write a whole word again to change part of it. So unless the range is the
// selection, a reference is kept if the smallest change that explains the new text leaves it alone.
// If that change doesn't fit the limit, nothing changes, unless it only adds at the range's end.
pub fn Draft.replace(edit self, start: Int, end: Int, inserted: Str) fails BadRange {
  claim fails
    == not (start <= end and (old @text).is_boundary(start) and (old @text).is_boundary(end))
  claim if fails { identical(self, old self) }
  claim if succeeds {
    replaced = (old @text).bytes[start..end]
    if start == end or inserted.is_empty() or (start, end) == (old self).selection() {
      @has_applied(old self, start, end, inserted)
    } else if replaced == inserted.bytes {
      @has_selected(old self, end, end)
    } else if (old self).is_inside_reference(start) and replaced.starts_with(inserted.bytes) {
      @has_applied(old self, start + inserted.size, end, "")
    } else {
      @has_rewritten(old self, start, end, inserted, (old self).range_change(start, end, inserted))
    }
  }

  // Writing back text that wasn't selected loses nothing, even if more is typed after it.
  claim if succeeds and (start, end) != (old self).selection() {
    if inserted == (old @text)[start..end] {
      @text == old @text and identical(@references, old @references)
    }
  }

  claim if succeeds and (start, end) != (old self).selection() {
    if inserted.bytes.starts_with((old @text).bytes[start..end])
        and not (old self).is_inside_reference(end) {
      @has_every_reference(old self)
        and if @has_room_for(old @text.size - (end - start) + inserted.size) {
          @has_replaced(old self, start, end, inserted)
        }
    }
  }

  // A completion leaves the start of the completed word, as far as there's room.
  claim if succeeds
      and inserted.bytes.starts_with((old @text).bytes[start..end])
      and (start, end) != (old self).selection()
      and not (old self).is_inside_reference(end) {
    @has_replaced(old self, start, end, (old self).kept_of(inserted, end - start))
  }

  // If the text only grows or shrinks at its end, just the references at that end can be lost.
  claim if succeeds and (start, end) != (old self).selection() {
    replaced = (old @text).bytes[start..end]
    from = start + min(replaced.size, inserted.size)
    if (inserted.bytes.starts_with(replaced) or replaced.starts_with(inserted.bytes))
        and not (old self).is_inside_reference(from) {
      @has_kept_others(old self, from, end) and @has_only_others(old self, from, end)
    }
  }

  claim @has_recorded(old self)

  check_range(@text, start, end)
  replaced = @text[start..end]
  if start == end or inserted.is_empty() or (start, end) == @selection() {
    @apply_edit(start, end, inserted)  // Nothing is written back.
  } else if replaced == inserted {
    @move_caret(end)
  } else if replaced.starts_with(inserted) and @edge_before(start) < start {
    @apply_edit(start + inserted.size, end, "")  // It's a backspace.
  } else {
    @rewrite(start, end, inserted)
  }
}

// Reports an edit by the text and caret that it led to. If it looks like a key or a paste, this is
// the same as `replace`. For anything else, such as a spelling fix away from the caret, the edit is
// only a guess, so the text is kept as given, and references in the changed range become plain.
// If such an edit doesn't fit the limit, nothing changes.
pub fn Draft.set_text(edit self, text: Str, caret: Int) fails BadRange {
  claim fails == not text.is_boundary(caret)
  claim if fails { identical(self, old self) }
  claim if succeeds {
    if text == old @text {
      @has_selected(old self, caret, caret)
    } else if changes.key_start(old @text, (old self).selection(), text, caret) is some(start) {
      @has_applied(old self, start, old @text.size - (text.size - caret), text.bytes[start..caret])
    } else {
      @has_guessed(old self, text, caret, (old self).guess_change(0, old @text.size, text))
    }
  }

  claim @has_recorded(old self)

  check_range(text, caret, caret)
  if text == @text {
    @move_caret(caret)
  } else if changes.at_caret(@text, @selection(), text, caret) is some(change) {
    @apply_edit(change.start, change.end, change.inserted)
  } else {
    @apply_guess(text, caret)
  }
}

// Makes the next key or backspace start a new step, as you might after a pause.
pub fn Draft.end_step(edit self) {
  claim identical(self, Draft { ..old self, history: History { ..old @history, row: none } })

  @history.row = none
}

pub fn Draft.can_undo(self) -> Bool { not @history.past.is_empty() }

pub fn Draft.can_redo(self) -> Bool { not @history.future.is_empty() }

// Takes back the latest step, so that the text, the references and the selection are as they were
// just before it. Returns false if there's none.
pub fn Draft.undo(edit self) -> ignorable Bool {
  claim result == (old self).can_undo()
  claim if not result { identical(self, old self) }
  claim if result {
    @has_followed(old self, ((old self).past(), @past()), ((old self).future(), @future()))
  }

  step = @history.past.pop_back() else return false
  @history.row = none
  (@anchor, @caret) = step.target_selection
  @history.future.push_back(step.follow(edit @text, edit @references, edit @dismissed))
  true
}

// Makes the step that was last undone again, so that they're as they were just after it. Returns
// false if there's none.
pub fn Draft.redo(edit self) -> ignorable Bool {
  claim result == (old self).can_redo()
  claim if not result { identical(self, old self) }
  claim if result {
    @has_followed(old self, ((old self).future(), @future()), ((old self).past(), @past()))
  }

  step = @history.future.pop_back() else return false
  @history.row = none
  (@anchor, @caret) = step.target_selection
  @history.past.push_back(step.follow(edit @text, edit @references, edit @dismissed))
  true
}

// Returns the smallest change that turns the text of `start..end` into `written`, with positions
// that count from `start`.
//
// In "@Al @Bo", deleting "@Al " gives the same text as deleting "Al @". A trigger belongs with what
// follows it, so this takes the earliest reading, unless a later one avoids cutting a reference.
internal fn Draft.guess_change(self, start: Size, end: Size, written: Str) -> changes.Change {
  from written
  require start <= end and @text.is_boundary(start) and @text.is_boundary(end)
  claim result.turns(@text[start..end], written) and result.is_smallest(@text[start..end], written)
  claim every each in @references {
    if each.start < start + result.start < each.end() and each.end() <= end {
      not written.bytes.starts_with(@text.bytes[start..each.end()])
    }
  }

  replaced = @text[start..end]
  earliest = changes.smallest(replaced, written, 0)
  edge = @edge_after(start + earliest.start) - start
  if edge <= replaced.size and written.starts_with(replaced[..edge]) {
    changes.smallest(replaced, written, edge)
  } else {
    earliest
  }
}

// The same, for a range that a keyboard wrote again. It types and deletes at the range's end, so
// that reading comes first, unless it would start inside a reference.
fn Draft.range_change(self, start: Size, end: Size, written: Str) -> changes.Change {
  from written
  require start <= end and @text.is_boundary(start) and @text.is_boundary(end)
  claim result.turns(@text[start..end], written) and result.is_smallest(@text[start..end], written)

  if changes.at_end(@text[start..end], written) is some(change)
      and @edge_before(start + change.start) == start + change.start {
    return change
  }

  @guess_change(start, end, written)
}

internal fn Draft.selection(self) -> (Size, Size) { (min(@anchor, @caret), max(@anchor, @caret)) }

fn Draft.set_selection(edit self, anchor: Size, caret: Size) {
  require @text.is_boundary(anchor) and @text.is_boundary(caret)

  if (anchor, caret) != (@anchor, @caret) { @end_step() }
  @anchor = anchor
  @caret = caret
}

// Returns as much of the start of `added` as there's room for, once `removed` bytes have gone.
fn Draft.fitting(self, added: Str, removed: Size) -> Str {
  from added
  require removed <= @text.size
  claim result.bytes == @kept_of(added, removed)

  limit = @max_bytes else return added
  start_within(added, limit - (@text.size - removed))
}

// Str's first_bytes gives the same answer, but doesn't claim the longest, so an importer's release
// couldn't prove this claim of it.
fn start_within(text: Str, room: ByteCount) -> Str {
  from text
  claim result.bytes == text.bytes[..longest_start(text, room)]

  var end = min(text.size, room)
  while not text.is_boundary(end) { end -= 1 }
  text[..end]
}

fn Draft.apply_edit(edit self, start: Size, end: Size, inserted: Str) {
  require start <= end and @text.is_boundary(start) and @text.is_boundary(end)
  claim @has_applied(old self, start, end, inserted)
  claim @has_recorded(old self)

  (first, last) = match @on_cut {
    :to_text => (start, end)
    :remove => (@edge_before(start), @edge_after(end))
  }

  // An edit that changes nothing doesn't cut the reference that it's in.
  written = @fitting(inserted, last - first)
  if start == end and written.is_empty() {
    @set_selection(start, start)
    return
  }

  caret = first + written.size
  @splice(Edit { start: first, end: last, written, reported: (start, end), caret })
}

// Makes the smallest change that leads to `text`, if that fits. `caret` is in `text`.
fn Draft.apply_guess(edit self, text: Str, caret: Size) {
  require text.is_boundary(caret)
  claim @has_guessed(old self, text, caret, (old self).guess_change(0, old @text.size, text))
  claim @has_recorded(old self)

  if @max_bytes is some(limit) and text.size > limit { return }

  changes.Change { start, end, inserted } = @guess_change(0, @text.size, text)
  @splice(Edit { start, end, written: inserted, reported: (start, end), caret })
}

// Like apply_edit, but it keeps the references that the edit only writes back.
fn Draft.rewrite(edit self, start: Size, end: Size, text: Str) {
  require start <= end and @text.is_boundary(start) and @text.is_boundary(end)
  claim @has_rewritten(old self, start, end, text, (old self).range_change(start, end, text))
  claim @has_recorded(old self)

  guess = @range_change(start, end, text)
  (from, to) = (start + guess.start, start + guess.end)

  // The range is only widened for a reference that the change touches.
  (first, last) = match @on_cut {
    :to_text => (start, end)
    :remove => (min(start, @edge_before(from)), max(end, @edge_after(to)))
  }

  // The splice leaves out what's written back at each end, unless that end was widened.
  head = if first < start { 0 } else { from - start }
  tail = if last > end { 0 } else { end - to }

  // So it takes in just the references that the change touches.
  prove every each in @references {
    each.overlaps(first + head, last - tail) == each.overlaps(from, to)
  }

  // Only a change that adds at the end is typing. Cutting any other would spoil what was there.
  written = @fitting(text, last - first)
  if written.size < text.size {
    if from < end { return }
    if written.size == end - start {
      @set_selection(end, end)
      return
    }
  }

  caret = first + written.size
  @splice(Edit { start: first, end: last, written, reported: (start, end), caret, head, tail })
}

// These move a position that's inside a reference out to one of its edges.
fn Draft.edge_before(self, at: Size) -> Size {
  claim result == @widened_start(at)
  claim if @text.is_boundary(at) { @text.is_boundary(result) }

  @references.first_where(reference => reference.overlaps(at, at))?.start else at
}

fn Draft.edge_after(self, at: Size) -> Size {
  claim result == @widened_end(at)
  claim if @text.is_boundary(at) { @text.is_boundary(result) }

  @references.first_where(reference => reference.overlaps(at, at))?.end() else at
}

// Every edit goes through here. What's left of a reference that it cuts is plain text. If there's a
// value, what's written is the label of a reference to it.
fn Draft.splice(edit self, change: Edit, take value: Value? = none) {
  require change.is_valid_for(@text)
  require @max_bytes is not some(limit)
    or @text.size - (change.end - change.start) + change.written.size <= limit
  require value is none
    or (change.reported is none
      and not change.written.is_empty()
      and change.head + change.tail == 0)

  spec moved = dismissals.after_edit(old @dismissed, old @text, (old self).selection(), change)

  claim @text.bytes
    == (old @text).bytes[..change.start] + change.written.bytes + (old @text).bytes[change.end..]
  claim @caret == change.caret and @anchor == @caret
  claim @has_kept_others(old self, change.start + change.head, change.end - change.tail)
  claim if old value is none {
    @has_only_others(old self, change.start + change.head, change.end - change.tail)
  }

  claim every at in @dismissed { moved.has(at) }
  claim every at in moved {
    @is_dismissed(at)
      or (change.start <= at < change.start + change.written.size and @is_covered(at))
  }

  claim if old value is some(accepted) { @has_reference(change.start, change.written, accepted) }
  claim if old value is not none
      and every each in old @references { not each.overlaps(change.start, change.end) } {
    @references.size == old @references.size + 1
  }

  claim if old value is none { @has_recorded(old self) } else { @has_made_step(old self) }

  Edit { start, end, written, caret, .. } = change
  dismissed = dismissals.after_edit(@dismissed, @text, @selection(), change)
  stroke = @stroke(change)
  effect = if stroke is none { change } else { change.bare_stroke() }
  patch = @patch(effect, value)
  is_step = patch.changes(@text)
  var route = Route.undoing(effect, @dismissed, @text, @selection())
  target = Snapshot.new(@text, @references)
  target_selection = (@anchor, @caret)
  spec made = patch
  spec earlier = @references
  back = patch.apply(edit @text, edit @references)
  proof patches.keeps_message(made, (old @text).bytes, earlier, @text.bytes, @references)
  proof patches.keeps_others(made, earlier, @references)
  prove @text.bytes == (old @text).bytes[..start] + written.bytes + (old @text).bytes[end..]
  prove @text.is_boundary(caret)

  @dismissed = dismissals.outside_references(dismissed, start, start + written.size, @references)
  @caret = caret
  @anchor = caret
  if is_step {
    route.set_here(@dismissed)
    source = Snapshot.new(@text, @references)
    step = Step {
      patch: back,
      route,
      source,
      target,
      source_selection: (caret, caret),
      target_selection,
    }

    prove step.is_sound()
    prove history.undoes(step, stroke, caret)
    prove every was in old @dismissed {
      if start <= was < effect.start and rules.char_at(old @text, was) is not none {
        rules.char_at(written, was - start) == rules.char_at(old @text, was)
          and (old self).writes_back(was, start, end, written, was - start)
          and @dismissed.has(was)
      }
    }

    @history.record(step, stroke)
  } else {
    @history.row = none
  }
}

// Returns which key or backspace the edit is, if it has just the effect of one.
fn Draft.stroke(self, change: Edit) -> Stroke? {
  require change.has_valid_ranges(@text)
  claim if result is some(stroke) {
    replaced = @text.bytes[change.start..change.end]
    change.reported == (change.start, change.end)
      and @anchor == change.end
      and @caret == change.end
      and change.caret == change.start + change.written.size
      and replaced.size != change.written.size
      and @text.is_boundary(change.start + min(replaced.size, change.written.size))
      and change.written.is_boundary(min(replaced.size, change.written.size))
      and (if stroke is :backspace {
        replaced.starts_with(change.written.bytes)
      } else {
        change.written.bytes.starts_with(replaced)
      })
      and every each in @references { not each.overlaps(change.start + change.head, change.end) }
  }

  Edit { start, end, written, reported, caret, head, .. } = change
  if reported != (start, end) { return none }  // It's an acceptance, or it cuts a reference.
  if @selection() != (end, end) or caret != start + written.size { return none }

  (first, last) = @overlapping(start + head, end)
  if first < last { return none }

  replaced = @text[start..end]
  if changes.added_character(replaced, written) is some(key) {
    return if key.is_space() { :space } else { :other_key }
  }

  if changes.added_character(written, replaced) is none { none } else { :backspace }
}

// Returns the patch that makes the edit, and takes out the references that it touches.
fn Draft.patch(self, change: Edit, take value: Value?) -> Patch<Value> {
  require change.has_valid_ranges(@text)
  claim result.start == change.start + change.head and result.end == change.end - change.tail
  claim result.text.bytes == change.written.bytes[change.head..change.written.size - change.tail]
  claim result.is_valid_for(@text, @references) and result.takes_overlapping(@references)
  claim match old value {
    some(accepted) => result.references.size == 1
      and result.references[0].start == result.start
      and result.references[0].label == result.text
      and identical(result.references[0].value, accepted)
    none => result.references.size == 0
  }

  (start, end) = (change.start + change.head, change.end - change.tail)
  text = change.written[change.head..change.written.size - change.tail]
  (first, last) = @overlapping(start, end)
  var references = List<Reference<Value>>()
  if take value is some(accepted) {
    references.push(Reference { start, label: text, value: accepted })
  }

  Patch { start, end, text, first, last, references }
}

// The indexes of the references that overlap `start..end`, as a range.
fn Draft.overlapping(self, start: Size, end: Size) -> (Size, Size) {
  require start <= end
  claim result.0 <= result.1 <= @references.size
  claim every index, each in @references {
    (index < result.0) == (each.start + each.label.size <= start)
      and (index >= result.1) == (each.start >= end)
  }

  first = @references.partition_point(each => each.end() <= start)
  (first, @references.partition_point(each => each.start < end))
}

fn check_range(text: Str, start: Int, end: Int) fails BadRange {
  if text.slice(start, end) is none { fail BadRange { start, end } }
}

// The claims above are written in terms of these definitions, which are never compiled.

spec fn are_valid(triggers: [Trigger]) -> Bool {
  every later, trigger in triggers {
    not trigger.character.is_space()
      and every earlier in 0..later { triggers[earlier].character != trigger.character }
  }
}

// A query runs from `start` to the caret, and no selection, dismissal or reference is in its way.
spec fn Draft.is_open_at(self, start: Int) -> Bool {
  rules.starts_query(@triggers, @text.bytes[..@caret], start)
    and rules.char_at(@text, start) is some(trigger)
    and not rules.is_mark_at(@text, start + trigger.utf8_size())
    and @anchor == @caret
    and not @is_dismissed(start)
    and every each in @references {
      each.start + each.label.size <= start or each.start >= @caret
    }
}

internal spec fn Draft.is_dismissed(self, start: Int) -> Bool {
  any at in @dismissed { at == start }
}

// The text is `before`'s with only `start..end` replaced, and the caret is after what was inserted.
spec fn Draft.has_replaced(
  self,
  before: Draft<Value>,
  start: Int,
  end: Int,
  inserted: [u8],
) -> Bool {
  0 <= start <= end <= before.text.size
    and @text.bytes == before.text.bytes[..start] + inserted + before.text.bytes[end..]
    and @caret == start + inserted.size
    and @anchor == @caret
}

// Only the selection has changed.
spec fn Draft.has_selected(self, before: Draft<Value>, anchor: Int, caret: Int) -> Bool {
  @anchor == anchor
    and @caret == caret
    and @text == before.text
    and identical(@references, before.references)
    and @dismissed == before.dismissed
    and @history.has_same_steps(before.history)
    and @history.row
      == if (anchor, caret) == (before.anchor, before.caret) { before.history.row } else { none }
}

internal spec fn Draft.has_same_message(self, other: Draft<Value>) -> Bool {
  @text == other.text and identical(@references, other.references)
}

// A call makes a step just if it changes the message.
internal spec fn Draft.has_recorded(self, before: Draft<Value>) -> Bool {
  if @has_same_message(before) {
    @history.has_same_steps(before.history)
  } else {
    @has_made_step(before)
  }
}

// Nothing can be redone, and the latest step leads back to `before`, or to the start of its row.
spec fn Draft.has_made_step(self, before: Draft<Value>) -> Bool {
  if @history.future.size > 0 { return false }
  if @history.past.size == 0 { return @history.max_steps == 0 }
  step = @history.latest()
  step.source_selection == (@anchor, @caret)
    and (@history.has_joined(before.history)
      or (@history.has_pushed(before.history)
        and before.is_after(step)
        and @can_dismiss_again(before, step.route)))
}

// The route has what it needs to give back each trigger that was dismissed in `before`.
spec fn Draft.can_dismiss_again(self, before: Draft<Value>, route: Route) -> Bool {
  route.lists_only(before.dismissed, @dismissed) and every was in before.dismissed {
    if rules.char_at(before.text, was) is not none { route.gives_back(was, @dismissed) }
  }
}

// The message and the selection are those that the step leads to.
spec fn Draft.is_after(self, step: Step<Value>) -> Bool {
  step.target.shows(@text.bytes, @references) and step.target_selection == (@anchor, @caret)
}

// The last of the steps `ahead` was taken, and the step that leads back was added to those
// `behind`.
spec fn Draft.has_followed(
  self,
  before: Draft<Value>,
  ahead: ([Step<Value>], [Step<Value>]),
  behind: ([Step<Value>], [Step<Value>]),
) -> Bool {
  step = ahead.0.last() else return false
  back = behind.1.last() else return false
  identical(ahead.1, ahead.0[..ahead.0.size - 1])
    and identical(behind.0, behind.1[..behind.1.size - 1])
    and @is_after(step)
    and back.reverses(step)
    and step.carries(before.dismissed, @dismissed)
    and back.route.remembers(before.dismissed, @dismissed)
    and @history.row is none
}

// Each trigger that's dismissed in `other` is dismissed here.
internal spec fn Draft.has_dismissals_of(self, other: Draft<Value>) -> Bool {
  every at in other.dismissed { @is_dismissed(at) }
}

// Its oldest step leads to the message of `first`, which is its own if it has no steps.
internal spec fn Draft.began_as(self, first: Draft<Value>) -> Bool {
  oldest = @past().first() else return @has_same_message(first)
  oldest.target.shows(first.text.bytes, first.references)
}

// It's the same as `other` in everything but its limit.
internal spec fn Draft.is_like(self, other: Draft<Value>) -> Bool {
  identical(self, Draft { ..other, max_bytes: @max_bytes })
}

internal spec fn Draft.max_steps(self) -> Int { @history.max_steps }

internal spec fn Draft.past(self) -> [Step<Value>] { @history.past.items() }

internal spec fn Draft.future(self) -> [Step<Value>] { @history.future.items() }

spec fn is_within_limit(limit: ByteCount?, size: Int) -> Bool {
  limit is not some(most) or size <= most
}

internal spec fn Draft.has_room_for(self, size: Int) -> Bool { is_within_limit(@max_bytes, size) }

// The size of the longest start of `text` that has only whole characters, and fits in `room`.
spec fn longest_start(text: [u8], room: Int) -> Int {
  opaque

  decreases max(room, 0)
  claim 0 <= result <= min(text.size, max(room, 0)) and (result == 0 or text.is_boundary(result))
  claim every size in 0..=room {
    if text.is_boundary(size) { size <= result }
  }

  claim if text.size <= room { result == text.size }

  if room <= 0 { 0 } else if text.is_boundary(room) { room } else { longest_start(text, room - 1) }
}

// What goes in of `added`, in an edit that removes this many bytes.
spec fn Draft.kept_of(self, added: [u8], removed: Int) -> [u8] {
  limit = @max_bytes else return added
  added[..longest_start(added, limit - (@text.size - removed))]
}

// The message is as much of the start of a whole one as fits, less a cut reference that had to go.
spec fn is_cut_from<Value: Owned>(
  whole: [u8],
  all: [Reference<Value>],
  limit: Int,
  on_cut: OnCut,
  text: [u8],
  references: [Reference<Value>],
) -> Bool {
  end = longest_start(whole, limit)
  kept = references.size
  kept <= all.size
    and identical(references, all[..kept])
    and (every index, each in all { (index < kept) == (each.start + each.label.size <= end) })
    and text
      == whole[
        ..if on_cut is :remove and kept < all.size { min(end, all[kept].start) } else { end }
      ]
}

// The edit was made as given, as far as it fitted, unless it cut a reference that had to go whole.
// The references that it touched are gone, and all the others remain.
spec fn Draft.has_applied(
  self,
  before: Draft<Value>,
  start: Int,
  end: Int,
  inserted: [u8],
) -> Bool {
  (first, last) = match before.on_cut {
    :to_text => (start, end)
    :remove => (before.widened_start(start), before.widened_end(end))
  }

  written = before.kept_of(inserted, last - first)
  if start == end and written.is_empty() { return @has_selected(before, start, start) }

  @has_replaced(before, first, last, written)
    and @has_kept_others(before, start, end)
    and @has_only_others(before, start, end)
    and @has_moved_dismissals(before, start, end, written, first)
}

// `start..end` was written again, and `guess` is the part of it that changed. Only the references
// that this touches are gone, and the range was only widened for those. If it doesn't fit, it's
// cut short if it only adds at the end, and otherwise changes nothing.
spec fn Draft.has_rewritten(
  self,
  before: Draft<Value>,
  start: Int,
  end: Int,
  text: [u8],
  guess: changes.Change,
) -> Bool {
  (from, to) = (start + guess.start, start + guess.end)
  (first, last) = match before.on_cut {
    :to_text => (start, end)
    :remove => (min(start, before.widened_start(from)), max(end, before.widened_end(to)))
  }

  written = before.kept_of(text, last - first)
  if written.size < text.size {
    if from < end { return identical(self, before) }
    if written.size == end - start { return @has_selected(before, end, end) }
  }

  @has_replaced(before, first, last, written)
    and @has_kept_others(before, from, to)
    and @has_only_others(before, from, to)
    and @has_moved_dismissals(before, start, end, written, first)
}

// A change that's only a guess is never widened, and goes in whole or not at all.
spec fn Draft.has_guessed(
  self,
  before: Draft<Value>,
  text: [u8],
  caret: Int,
  guess: changes.Change,
) -> Bool {
  if not before.has_room_for(text.size) { return identical(self, before) }

  @text.bytes == text
    and @caret == caret
    and @anchor == caret
    and @has_kept_others(before, guess.start, guess.end)
    and @has_only_others(before, guess.start, guess.end)
    and @has_moved_dismissals(before, guess.start, guess.end, guess.inserted, guess.start)
}

// The dismissed triggers are just those of `before` that outlast an edit of `start..end`. It put
// the text `written` at `placed`, which is before `start` if it removed a reference there. A
// trigger that's written back inside a reference that was kept is that reference's own.
spec fn Draft.has_moved_dismissals(
  self,
  before: Draft<Value>,
  start: Int,
  end: Int,
  written: [u8],
  placed: Int,
) -> Bool {
  growth = @text.size - before.text.size
  (every was in before.dismissed {
    if was < start {
      @is_dismissed(was)
    } else if was >= end {
      @is_dismissed(was + growth)
    } else {
      every place in 0..written.size {
        if before.writes_back(was, start, end, written, place) {
          @is_dismissed(placed + place) or @is_covered(placed + place)
        }
      }
    }
  })
    and every at in @dismissed {
      any was in before.dismissed {
        (was < start and at == was)
          or (was >= end and at == was + growth)
          or before.writes_back(was, start, end, written, at - placed)
      }
    }
}

// An edit of `start..end` writes the trigger at `at` back, at `place` in its text.
spec fn Draft.writes_back(self, at: Int, start: Int, end: Int, written: [u8], place: Int) -> Bool {
  start <= at < end
    and not (start == min(@anchor, @caret) and end == max(@anchor, @caret))
    and dismissals.is_counterpart(@text, start, at, written, written.size, place)
}

spec fn Draft.has_reference(self, start: Int, label: Str, value: Value) -> Bool {
  any each in @references {
    each.start == start and each.label == label and identical(each.value, value)
  }
}

// Each of `before`'s references outside `start..end` is still here, and has moved with its text.
spec fn Draft.has_kept_others(self, before: Draft<Value>, start: Int, end: Int) -> Bool {
  every each in before.references {
    if each.start + each.label.size <= start {
      @has_reference(each.start, each.label, each.value)
    } else if each.start >= end {
      @has_reference(each.start + @text.size - before.text.size, each.label, each.value)
    }
  }
}

// Each reference is one that `before` had outside `start..end`.
spec fn Draft.has_only_others(self, before: Draft<Value>, start: Int, end: Int) -> Bool {
  growth = @text.size - before.text.size
  @references.size <= before.references.size and every each in @references {
    (each.start + each.label.size <= start
        and before.has_reference(each.start, each.label, each.value))
      or (each.start - growth >= end
        and before.has_reference(each.start - growth, each.label, each.value))
  }
}

// None of `before`'s references is lost. Each is as far as it was from one end of the text.
spec fn Draft.has_every_reference(self, before: Draft<Value>) -> Bool {
  every each in before.references {
    @has_reference(each.start, each.label, each.value)
      or @has_reference(each.start + @text.size - before.text.size, each.label, each.value)
  }
}

spec fn Draft.is_covered(self, at: Int) -> Bool {
  any each in @references { each.covers(at) }
}

spec fn Draft.is_inside_reference(self, at: Int) -> Bool {
  any each in @references { each.start < at < each.start + each.label.size }
}

spec fn Draft.widened_start(self, at: Int) -> Int {
  @references.first_where(each => each.start < at < each.start + each.label.size)?.start else at
}

spec fn Draft.widened_end(self, at: Int) -> Int {
  around =
    @references.first_where(each => each.start < at < each.start + each.label.size) else return at
  around.start + around.label.size
}

// The trigger at `start` is dismissed, and the caret is after it, with nothing selected or cut.
internal spec fn Draft.is_typing_after_dismissed(self, start: Int) -> Bool {
  @is_dismissed(start)
    and start < @caret
    and @anchor == @caret
    and every each in @references { not (each.start < @caret < each.start + each.label.size) }
}

spec fn spelled<Value: Owned>(pieces: [Piece<Value>]) -> [u8] {
  last = pieces.last() else return []
  spelled(pieces[..pieces.size - 1]) + match last {
    :text(text) | :reference(text, _) => text.bytes
  }
}

// The reference pieces are exactly these references, in order, and each is where its piece starts.
internal spec fn lists<Value: Owned>(
  pieces: [Piece<Value>],
  references: [Reference<Value>],
) -> Bool {
  last = pieces.last() else return references.size == 0
  earlier = pieces[..pieces.size - 1]
  match last {
    :text(_) => lists(earlier, references)
    :reference(label, value) => references.last() is some(reference)
      and reference.start == spelled(earlier).size
      and reference.label == label
      and identical(reference.value, value)
      and lists(earlier, references[..references.size - 1])
  }
}

spec fn are_tidy<Value: Owned>(pieces: [Piece<Value>]) -> Bool {
  every index, piece in pieces {
    match piece {
      :text(text) => text.size > 0 and (index == 0 or pieces[index - 1] is not :text(_))
      :reference(label, _) => label.size > 0
    }
  }
}
