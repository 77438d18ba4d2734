// Laws about several calls. This file is only here for its proofs, and can't be imported.
import ./changes
import ./mentions { Draft, Piece, Reference }
import ./triggers

// However much is typed after a query is dismissed, that query doesn't open again.
pub fn dismiss_then_type(edit draft: Draft<Int>, keys: [Text]) {
  claim if (old draft).query() is some(dismissed) and draft.query() is some(open) {
    open.start != dismissed.start
  }

  dismissed = draft.query() else return
  draft.dismiss()
  for key in keys {
    invariant draft.is_typing_after_dismissed(dismissed.start)

    draft.insert(key)
  }
}

// Every call that a text box makes while a message is written.
pub type Call =
  | insert(Text)
  | replace(Int, Int, Text)
  | set_text(Text, Int)
  | move_caret(Int)
  | select(Int, Int)
  | dismiss
  | accept(Text, Int)

// Whatever calls follow a dismissal, and even if some are refused, that query doesn't open again
// until one of them replaces its trigger. Returns where the trigger is, unless one did.
pub fn dismiss_then_edit(edit draft: Draft<Int>, calls: [Call]) -> Int? {
  claim if result is some(at) {
    draft.query()?.start != at and triggers.char_at(draft.text, at) == (old draft).query()?.trigger
  }

  dismissed = try draft.query()
  draft.dismiss()
  var at: Int = dismissed.start
  for call in calls {
    invariant draft.is_dismissed(at) and triggers.char_at(draft.text, at) == dismissed.trigger

    at = try make_call(edit draft, call, at)
  }

  at
}

// Makes the call, and follows the dismissed trigger at `at`, unless the call's range has it.
fn make_call(edit draft: Draft<Int>, call: Call, at: Int) -> Int? {
  proved require draft.is_dismissed(at)
  claim if result is some(moved) { draft.is_dismissed(moved) }
  claim if result is some(moved) and triggers.char_at(old draft.text, at) is some(trigger) {
    triggers.char_at(draft.text, moved) == trigger
  }

  size = draft.text.size
  (start, end) = edited_range(draft, call)
  perform(edit draft, call) catch _ { return at }
  if at < start { at } else if at >= end { at + draft.text.size - size } else { none }
}

fn perform(edit draft: Draft<Int>, call: Call) {
  match call {
    :insert(text) => draft.insert(text)
    :replace(from, to, text) => draft.replace(from, to, text)
    :set_text(text, caret) => draft.set_text(text, caret)
    :move_caret(caret) => draft.move_caret(caret)
    :select(anchor, caret) => draft.select(anchor, caret)
    :dismiss => draft.dismiss()
    :accept(label, value) => draft.accept(label, value)
  }
}

// The range that the call replaces, which is empty if it isn't an edit.
fn edited_range(draft: Draft<Int>, call: Call) -> (Int, Int) {
  selection = draft.selection()
  match call {
    :insert(_) => selection
    :replace(start, end, _) => (start, end)
    :set_text(text, caret) if text.is_boundary(caret) and text != draft.text => {
      change =
        changes.at_caret(draft.text, selection, text, caret) else draft.change_in_contents(text)
      (change.start, change.end)
    }
    :accept(_, _) => if draft.query() is some(open) { (open.start, open.end) } else { (0, 0) }
    :set_text(_, _) | :move_caret(_) | :select(_, _) | :dismiss => (0, 0)
  }
}

// However set_text reads a change that comes after a dismissed trigger, that stays dismissed.
// `head` is the size of some text at the start that has the trigger in it.
pub fn set_text_after_trigger(edit draft: Draft<Int>, at: Size, head: Size, text: Str, caret: Int) {
  proved require draft.is_dismissed(at) and at < head <= min(draft.anchor, draft.caret)
  proved require draft.text.is_boundary(head) and text.is_boundary(caret) and head <= caret
  proved require text.bytes[..head] == draft.text.bytes[..head]

  // If more than this followed the caret, it could be a paste that pushed the trigger along.
  proved require text.size - caret <= draft.text.size - head

  // If either text ended with all of the other from the trigger on, a mention could have been added
  // or deleted in front of it. Only a key at the caret rules that out.
  proved require changes.key_start(draft.text, draft.selection(), text, caret) is not none
    or not (text.bytes.ends_with(draft.text.bytes[at..])
      or draft.text.bytes.ends_with(text.bytes[at..]))
  claim succeeds and draft.is_dismissed(at) and draft.query()?.start != at

  draft.set_text(text, caret)
}

// Loading a draft's pieces, into any draft that has room for them, gives the same message back.
pub fn save_then_load(saved: Draft<Int>, edit draft: Draft<Int>) {
  proved require draft.has_room_for(saved.text.size)
  claim succeeds and draft.text == saved.text and draft.references == saved.references

  pieces = saved.pieces()
  spec loaded = pieces
  draft.load(pieces)
  proof same_pieces_list_same_references(loaded, saved.references, draft.references)
}

proof fn same_pieces_list_same_references(
  pieces: [Piece<Int>],
  a: [Reference<Int>],
  b: [Reference<Int>],
) {
  require mentions.lists(pieces, a), mentions.lists(pieces, b)
  claim a == b

  if pieces.last() is some(last) {
    earlier = pieces[..pieces.size - 1]
    match last {
      :text(_) => same_pieces_list_same_references(earlier, a, b)
      :reference(_, _) =>
        same_pieces_list_same_references(earlier, a[..a.size - 1], b[..b.size - 1])
    }
  }
}

// If a call that begins a step changes the message, undo gives back the message and the selection
// from before it, and each trigger that was dismissed then is still dismissed.
pub fn edit_then_undo(edit draft: Draft<Int>, call: Call) -> Bool {
  proved require draft.max_steps() > 0
  claim draft.has_same_message(old draft)
  claim if result {
    draft.anchor == old draft.anchor and draft.caret == old draft.caret
  }

  claim every at in 0..draft.text.size {
    if result and (old draft).is_dismissed(at) and triggers.char_at(draft.text, at) is not none {
      draft.is_dismissed(at)
    }
  }

  draft.end_step()
  before = copy draft
  perform(edit draft, call) catch _ { return false }
  if draft.text == before.text and draft.references == before.references { return false }

  draft.undo()
  true
}

// Undo and then redo leave the message and the selection as an edit did, even if it joined a row.
pub fn edit_then_redo(edit draft: Draft<Int>, call: Call) -> Draft<Int>? {
  claim if result is some(edited) {
    draft.has_same_message(edited) and draft.anchor == edited.anchor and draft.caret == edited.caret
  }

  before = copy draft
  perform(edit draft, call) catch _ { return none }
  if draft.text == before.text and draft.references == before.references { return none }

  edited = copy draft
  draft.undo()
  draft.redo()
  edited
}

// Any number of undos and then as many redos give the same message, and take back no dismissal.
// allow(deep-input): it's never run.
pub fn undo_then_redo(edit draft: Draft<Int>, times: Size) {
  decreases times
  claim draft.has_same_message(old draft) and draft.has_dismissals_of(old draft)
  claim identical(draft.future(), (old draft).future())

  if times > 0 and draft.undo() {
    undo_then_redo(edit draft, times - 1)
    draft.redo()
  }
}

// allow(deep-input): it's never run.
pub fn redo_then_undo(edit draft: Draft<Int>, times: Size) {
  decreases times
  claim draft.has_same_message(old draft) and draft.has_dismissals_of(old draft)
  claim identical(draft.past(), (old draft).past())

  if times > 0 and draft.redo() {
    redo_then_undo(edit draft, times - 1)
    draft.undo()
  }
}

pub type Action = call(Call) | end_step | undo | redo

// Whatever is done to a message, undoing every step gives it back, if there was room for them all.
pub fn edit_then_undo_all(edit draft: Draft<Int>, actions: [Action]) {
  proved require not draft.can_undo() and not draft.can_redo() and actions.size <= draft.max_steps()
  claim draft.has_same_message(old draft)

  for index, action in actions {
    invariant draft.began_as(old draft) and draft.max_steps() == (old draft).max_steps()
    invariant draft.past().size + draft.future().size <= index

    match action {
      :call(call) => perform(edit draft, call) catch _ {}
      :end_step => draft.end_step()
      :undo => _ = draft.undo()
      :redo => _ = draft.redo()
    }
  }

  while draft.can_undo() {
    invariant draft.began_as(old draft)

    draft.undo()
  }
}

// However far over the limit a paste is, it takes away none of what was typed, and it only stops
// when the next character wouldn't fit. If none does, the draft is just as it was.
pub fn paste_at_end(edit draft: Draft<Int>, pasted: Str) {
  proved require draft.anchor == draft.text.size and draft.caret == draft.text.size
  claim draft.text.bytes.starts_with((old draft.text).bytes)
    and pasted.bytes.starts_with(draft.text.bytes[old draft.text.size..])
  claim every size in 0..=pasted.size {
    if pasted.is_boundary(size) and draft.has_room_for(old draft.text.size + size) {
      draft.text.size >= old draft.text.size + size
    }
  }

  claim if draft.text.size == old draft.text.size { draft.is_like(old draft) }

  draft.insert(pasted)
}

// A call whose result fits gives the same text and selection as it does with no limit. Any other
// changes nothing at all, unless it's typing.
pub fn with_and_without_limit(edit draft: Draft<Int>, edit free: Draft<Int>, call: Call) {
  proved require free.is_like(draft) and free.bytes_left() is none
  claim if draft.has_room_for(free.text.size) {
    draft.text == free.text and draft.anchor == free.anchor and draft.caret == free.caret
  }

  claim if not draft.has_room_for(free.text.size) and not could_be_typing(old draft, call) {
    identical(draft, old draft)
  }

  perform(edit draft, call) catch _ {}
  perform(edit free, call) catch _ {}
}

// The call replaces the selection, or only adds text where it leaves the caret.
spec fn could_be_typing(draft: Draft<Int>, call: Call) -> Bool {
  match call {
    :insert(_) => true
    :replace(start, end, text) => (start, end) == draft.selection()
      or (0 <= start <= end <= draft.text.size
        and text.bytes.starts_with(draft.text.bytes[start..end]))
    :set_text(text, caret) =>
      changes.key_start(draft.text, draft.selection(), text, caret) is not none
    :move_caret(_) | :select(_, _) | :dismiss | :accept(_, _) => false
  }
}
