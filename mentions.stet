// Mentions inside a message. Tell a Draft about each edit and caret move in a text box, and it says
// which query is open. Accepting a suggestion turns that query into a reference, which holds a
// value of your own type. Undo and redo bring references back with their values.
//
// Every position is a byte offset into the draft's UTF-8 text, and a range leaves out its end.

pub module

// Keep `proved require` out of this module and its imports. With one, an importer's release doesn't
// use Draft's claims to rule out its guards, and fails. test/importer.sh checks that it passes.
must not panic

part draft/editing, draft/limit, draft/undo, draft/terms

import ./changes
import ./dismissals { Route }
import ./edits { Edit }
import ./history { History, Stroke }
import ./messages { are_in_order, is_message }
import ./patches { Patch }
import ./steps { Snapshot, Step }
import ./triggers as rules

pub type WordCount = rules.WordCount
pub type Boundary = rules.Boundary
pub type Trigger = rules.Trigger
pub type Query = rules.Query
pub type Reference<Value: Owned> = messages.Reference<Value>
pub type StepCount = history.StepCount
pub type ByteCount = Int where it >= 0

// What becomes of a reference when an edit changes part of it.
pub type OnCut = remove | to_text

pub type TriggerError = repeated(Char) | whitespace(Char)

TriggerError is Shown {
  fn text(self) -> Text {
    match self {
      :repeated(character) => "the trigger {character} is declared twice"
      :whitespace(character) => "U+{Int(character).hex(4)} is whitespace, so it can't be a trigger"
    }
  }
}

// A position was outside the text or inside a character, or a range ended before it started.
pub data BadRange { start: Int, end: Int }

BadRange is Shown {
  fn text(self) -> Text {
    "{@start}..{@end} isn't a range of whole characters in the text"
  }
}

pub data NoQuery {}

NoQuery is Shown {
  fn text(self) -> Text { "no query is open" }
}

// A reference with no label would notify someone who can't be seen in the message.
pub data EmptyLabel {}

EmptyLabel is Shown {
  fn text(self) -> Text { "a reference needs a label" }
}

// A label doesn't fit the limit. Part of one could read as someone else, and would notify nobody.
pub data NoRoom {}

NoRoom is Shown {
  fn text(self) -> Text { "the message has no room for that label" }
}

// A part of the message. A reference has its label and its value.
pub type Piece<Value: Owned> = text(Text) | reference(Text, Value)

// A message that's being written.
pub type Draft<Value: Owned> {
  triggers: List<Trigger>,
  on_cut: OnCut,
  max_bytes: ByteCount?,
  pub readonly text: Text = "",
  pub readonly anchor: Size = 0,  // The selection's other end. It's at the caret if there's none.
  pub readonly caret: Size = 0,
  pub readonly references: List<Reference<Value>> = [],  // In the order of the text.
  dismissed: List<Size> = [],  // The position of each trigger whose query was dismissed.
  history: History<Value>,
}
  // A reference is never left in part: the text shows its whole label, which no other shares.
  claim every reference in @references { reference.is_shown_in(@text.bytes) }
  claim are_in_order(@references)
  claim every at in @dismissed {
    at < @text.size and every each in @references { not each.covers(at) }
  }
  claim @text.is_boundary(@anchor) and @text.is_boundary(@caret)
  claim every trigger in @triggers { not trigger.character.is_space() }

  // Every step that's kept leads to a whole message, from the one that it would be taken in.
  claim history.lead_from(@history.past.items(), @text.bytes, @references)
  claim history.lead_from(@history.future.items(), @text.bytes, @references)
  claim @history.is_row_at(@caret)
    and @history.past.size + @history.future.size <= @history.max_steps

  // The text is never over the limit, and no undo or redo could take it there.
  claim is_within_limit(@max_bytes, @text.size)
  claim every step in @history.past.items() { is_within_limit(@max_bytes, step.target.size()) }
  claim every step in @history.future.items() { is_within_limit(@max_bytes, step.target.size()) }
  claim every method {
    identical(@triggers, old @triggers)
      and @on_cut == old @on_cut
      and @max_bytes == old @max_bytes
      and @history.max_steps == old @history.max_steps
  }

// Starts an empty message, whose latest `max_steps` steps can be undone. With `max_bytes`, the text
// never gets longer than that: typing is cut short, and any other edit goes in whole or not at all.
pub fn Draft.new(
  take triggers: List<Trigger>,
  on_cut: OnCut = :remove,
  max_steps: StepCount = 100,
  max_bytes: ByteCount? = none,
) -> Draft<Value> fails TriggerError {
  claim succeeds == are_valid(old triggers)
  claim if succeeds {
    identical(result.triggers, old triggers)
      and result.on_cut == on_cut
      and result.max_bytes == max_bytes
  }

  claim if succeeds { result.text.is_empty() and result.dismissed.is_empty() }
  claim if succeeds {
    result.max_steps() == max_steps and not result.can_undo() and not result.can_redo()
  }

  var seen = Set<Char>()
  for index, trigger in triggers {
    invariant every character: Char {
      seen.has(character) == any each in triggers[..index] { each.character == character }
    }

    if trigger.character.is_space() { fail :whitespace(trigger.character) }
    if seen.has(trigger.character) { fail :repeated(trigger.character) }
    seen.add(trigger.character)
  }

  Draft { triggers, on_cut, max_bytes, history: History { max_steps } }
}

// Returns how many more bytes the text has room for, or none if the draft has no limit.
pub fn Draft.bytes_left(self) -> Int? {
  claim (result is none) == (@max_bytes is none)
  claim if result is some(left) { left >= 0 and @max_bytes == @text.size + left }

  limit = try @max_bytes
  limit - @text.size
}

// Returns the message in order. No piece is empty, and no two text pieces are neighbors.
pub fn Draft.pieces<Value: Owned + Copy>(self) -> List<Piece<Value>> {
  claim spelled(result) == @text.bytes
  claim lists(result, @references)
  claim are_tidy(result)

  var pieces = List<Piece<Value>>(), done = 0
  for index, reference in @references {
    invariant 0 <= done <= @text.size and spelled(pieces) == @text.bytes[..done]
    invariant lists(pieces, @references[..index])
    invariant are_tidy(pieces) and pieces.last() is not some(:text(_))

    if done < reference.start { pieces.push(:text(@text[done..reference.start])) }
    pieces.push(:reference(reference.label, reference.value))
    done = reference.end()
  }

  if done < @text.size { pieces.push(:text(@text[done..])) }
  pieces
}

// Starts over with a saved message, or with none, and puts the caret at its end. It forgets every
// step. A message that's over the limit loses its end, which may cut a reference.
pub fn Draft.load(edit self, take pieces: List<Piece<Value>>) fails EmptyLabel {
  claim fails == any piece in old pieces { piece is :reference(label, _) and label.is_empty() }
  claim if fails { identical(self, old self) }
  claim if succeeds and @has_room_for(spelled(old pieces).size) {
    @text.bytes == spelled(old pieces) and lists(old pieces, @references)
  }

  claim if succeeds and @max_bytes is some(limit) {
    any all: List<Reference<Value>> {
      lists(old pieces, all)
        and is_cut_from(spelled(old pieces), all, limit, @on_cut, @text.bytes, @references)
    }
  }

  claim if succeeds {
    @dismissed.is_empty() and @caret == @text.size and @anchor == @caret
  }

  claim if succeeds { not @can_undo() and not @can_redo() }

  var text = "", references = List<Reference<Value>>()
  for piece in take pieces {
    match take piece {
      :text(plain) => text.add(plain)
      :reference(label, value) => {
        if label.is_empty() { fail EmptyLabel {} }
        start = text.size
        text.add(label)
        references.push(Reference { start, label, value })
      }
    }
  }

  spec all = references
  prove text.bytes == spelled(old pieces) and lists(old pieces, all) and is_message(text, all)
  if @max_bytes is some(limit) { cut_end(edit text, edit references, limit, @on_cut) }

  @text = text
  @references = references
  @dismissed.clear()
  @history.clear()
  @caret = @text.size
  @anchor = @caret
}

// Returns the query that's being typed at the caret. There's none while text is selected.
pub fn Draft.query(self) -> Query? {
  claim every start in 0..@caret { (result?.start == start) == @is_open_at(start) }
  claim if result is some(open) { open.is_spelled_in(@text) and open.end == @caret }
  claim if result is some(open) {
    any each in @triggers { each.character == open.trigger }
  }

  claim if result is some(open) {
    not rules.is_inside_word(@triggers, @text.bytes[..@caret], open.start)
  }

  claim if result is some(open) {
    not rules.is_mark_at(@text, open.start + open.trigger.utf8_size())
  }

  if @anchor != @caret { return none }
  query = try rules.query_at_end(@triggers, @text[..@caret])
  if query.text.is_empty() and rules.starts_with_mark(@text[@caret..]) { return none }
  if @dismissed.has(query.start) { return none }
  if @references.any(reference => reference.overlaps(query.start, query.end)) { return none }
  query
}

// Replaces the open query, from its trigger to the caret, with a reference, and leaves the caret
// after it. The label is all that's shown, so start it with the trigger if you want that kept.
// If the label doesn't fit the limit, it's refused, and the query stays open.
pub fn Draft.accept(edit self, label: Str, take value: Value) fails NoQuery | EmptyLabel | NoRoom {
  claim succeeds
    == ((old self).query() is some(open)
      and not label.is_empty()
      and @has_room_for(old @text.size - (open.end - open.start) + label.size))
  claim if fails { identical(self, old self) }

  // When it succeeds, the message has that reference, with its whole label.
  claim if succeeds {
    (old self).query() is some(open) and @has_reference(open.start, label, old value)
  }

  claim if succeeds and (old self).query() is some(open) {
    @has_replaced(old self, open.start, open.end, label)
      and @has_kept_others(old self, open.start, open.end)
      and @references.size == old @references.size + 1
      and @has_moved_dismissals(old self, open.start, open.end, "", open.start)
  }

  claim @has_recorded(old self)

  query = @query() else fail NoQuery {}
  if label.is_empty() { fail EmptyLabel {} }

  (start, end) = (query.start, query.end)
  if not @fits(label, end - start) { fail NoRoom {} }

  @splice(Edit { start, end, written: label, reported: none, caret: start + label.size }, value)
}

// Closes the open query, if there is one. It stays closed until its trigger is deleted or typed
// over, wherever the caret goes in the meantime.
pub fn Draft.dismiss(edit self) {
  claim @query() is none
  claim identical(self, Draft { ..old self, dismissed: @dismissed })
  claim @dismissed
    == if (old self).query() is some(open) { old @dismissed + [open.start] } else { old @dismissed }

  if @query() is some(query) { @dismissed.push(query.start) }
}

pub fn Draft.move_caret(edit self, caret: Int) fails BadRange {
  claim fails == not @text.is_boundary(caret)
  claim if fails { identical(self, old self) }
  claim if succeeds { @has_selected(old self, caret, caret) }

  @select(caret, caret)
}

// Selects the text between two positions, which may be in either order.
pub fn Draft.select(edit self, anchor: Int, caret: Int) fails BadRange {
  claim fails == not (@text.is_boundary(anchor) and @text.is_boundary(caret))
  claim if fails { identical(self, old self) }
  claim if succeeds { @has_selected(old self, anchor, caret) }

  check_range(@text, min(anchor, caret), max(anchor, caret))
  @set_selection(anchor, caret)
}

// Types or pastes at the caret, in place of any selection.
pub fn Draft.insert(edit self, inserted: Str) {
  claim @has_typed(old self, min(old @anchor, old @caret), max(old @anchor, old @caret), inserted)
  claim @has_recorded(old self)

  (start, end) = @selection()
  @apply_typing(start, end, inserted)
}

// Replaces `start..end`, and leaves the caret after what was inserted. To delete, insert "". If
// that removes a reference that it cut, more has changed than you asked for, so show `text` again.
// Phone keyboards write a whole word again to change part of it. So unless the range is the
// selection, a reference is kept if the smallest change that explains the new text leaves it alone.
// If that change doesn't fit the limit, nothing changes, unless it only adds at the range's end.
pub fn Draft.replace(edit self, start: Int, end: Int, inserted: Str) fails BadRange {
  claim fails
    == not (start <= end and (old @text).is_boundary(start) and (old @text).is_boundary(end))
  claim if fails { identical(self, old self) }
  claim if succeeds { @has_taken_range(old self, start, end, inserted) }
  claim @has_recorded(old self)

  // That rests on the change that's guessed. The claims below don't, so they check the guess too.
  spec was = (old @text).bytes[start..end]
  spec is_written_again = succeeds and (start, end) != (old self).selection()
  spec shared_end = start + min(was.size, inserted.size)
  spec is_changed_at_end = is_written_again
    and (inserted.bytes.starts_with(was) or was.starts_with(inserted.bytes))
    and not (old self).is_inside_reference(shared_end)

  // Writing back the same text changes nothing in the message.
  claim if is_written_again and inserted.bytes == was { @has_same_message(old self) }

  // If the text only grows or shrinks at its end, just the references at that end can be lost.
  claim if is_changed_at_end {
    @has_kept_others(old self, shared_end, end) and @has_only_others(old self, shared_end, end)
  }

  // If it grows there, the text has the start of the completed word, as far as there's room.
  claim if is_changed_at_end and inserted.size >= was.size {
    @has_replaced(old self, start, end, (old self).kept_of(inserted, was.size))
  }

  check_range(@text, start, end)
  replaced = @text[start..end]
  if start == end or inserted.is_empty() or (start, end) == @selection() {
    @apply_typing(start, end, inserted)  // Nothing is written back.
  } else if replaced == inserted {
    @move_caret(end)
  } else if replaced.starts_with(inserted) and @edge_before(start) < start {
    @apply_typing(start + inserted.size, end, "")  // It's a backspace.
  } else {
    @apply_rewrite(start, end, inserted)
  }
}

// Reports an edit by the text and caret that it led to. If it looks like a key or a paste, this is
// the same as `replace`. For anything else, such as a spelling fix away from the caret, the edit is
// only a guess, so the text is kept as given, and references in the changed range become plain.
// If such an edit doesn't fit the limit, nothing changes.
pub fn Draft.set_text(edit self, text: Str, caret: Int) fails BadRange {
  claim fails == not text.is_boundary(caret)
  claim if fails { identical(self, old self) }
  claim if succeeds {
    if text == old @text {
      @has_selected(old self, caret, caret)
    } else if changes.key_start(old @text, (old self).selection(), text, caret) is some(start) {
      @has_typed(old self, start, old @text.size - (text.size - caret), text.bytes[start..caret])
    } else {
      @has_corrected_contents(old self, text, caret, (old self).change_in_contents(text))
    }
  }

  claim @has_recorded(old self)

  check_range(text, caret, caret)
  if text == @text {
    @move_caret(caret)
  } else if changes.at_caret(@text, @selection(), text, caret) is some(change) {
    @apply_typing(change.start, change.end, change.inserted)
  } else {
    @correct_contents(text, caret)
  }
}

// Makes the next key or backspace start a new step, as you might after a pause.
pub fn Draft.end_step(edit self) {
  claim identical(self, Draft { ..old self, history: History { ..old @history, row: none } })

  @history.row = none
}

pub fn Draft.can_undo(self) -> Bool { not @history.past.is_empty() }

pub fn Draft.can_redo(self) -> Bool { not @history.future.is_empty() }

// Takes back the latest step, so that the text, the references and the selection are as they were
// just before it. Returns false if there's none.
pub fn Draft.undo(edit self) -> ignorable Bool {
  claim result == (old self).can_undo()
  claim if not result { identical(self, old self) }
  claim if result {
    @has_followed(old self, ((old self).past(), @past()), ((old self).future(), @future()))
  }

  step = @history.past.pop_back() else return false
  @history.row = none
  (@anchor, @caret) = step.target_selection
  @history.future.push_back(step.follow(edit @text, edit @references, edit @dismissed))
  true
}

// Makes the step that was last undone again, so that they're as they were just after it. Returns
// false if there's none.
pub fn Draft.redo(edit self) -> ignorable Bool {
  claim result == (old self).can_redo()
  claim if not result { identical(self, old self) }
  claim if result {
    @has_followed(old self, ((old self).future(), @future()), ((old self).past(), @past()))
  }

  step = @history.future.pop_back() else return false
  @history.row = none
  (@anchor, @caret) = step.target_selection
  @history.past.push_back(step.follow(edit @text, edit @references, edit @dismissed))
  true
}

internal fn Draft.selection(self) -> (Size, Size) { (min(@anchor, @caret), max(@anchor, @caret)) }

fn Draft.set_selection(edit self, anchor: Size, caret: Size) {
  require @text.is_boundary(anchor) and @text.is_boundary(caret)

  if (anchor, caret) != (@anchor, @caret) { @end_step() }
  @anchor = anchor
  @caret = caret
}

fn check_range(text: Str, start: Int, end: Int) fails BadRange {
  if text.slice(start, end) is none { fail BadRange { start, end } }
}
