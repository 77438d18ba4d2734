// The claims about a draft are written in terms of these definitions, which are never compiled.
// They state each rule apart from the code that follows it, so don't merge the two. Those about the
// limit and about steps are in limit.stet and undo.stet.

part of mentions

spec fn are_valid(triggers: [Trigger]) -> Bool {
  every later, trigger in triggers {
    not trigger.character.is_space()
      and every earlier in 0..later { triggers[earlier].character != trigger.character }
  }
}

// A query runs from `start` to the caret, and no selection, dismissal or reference is in its way.
spec fn Draft.is_open_at(self, start: Int) -> Bool {
  rules.starts_query(@triggers, @text.bytes[..@caret], start)
    and rules.char_at(@text, start) is some(trigger)
    and not rules.is_mark_at(@text, start + trigger.utf8_size())
    and @anchor == @caret
    and not @is_dismissed(start)
    and every each in @references {
      each.start + each.label.size <= start or each.start >= @caret
    }
}

internal spec fn Draft.is_dismissed(self, start: Int) -> Bool {
  any at in @dismissed { at == start }
}

// The text is `before`'s with only `start..end` replaced, and the caret is after what was inserted.
spec fn Draft.has_replaced(
  self,
  before: Draft<Value>,
  start: Int,
  end: Int,
  inserted: [u8],
) -> Bool {
  0 <= start <= end <= before.text.size
    and @text.bytes == before.text.bytes[..start] + inserted + before.text.bytes[end..]
    and @caret == start + inserted.size
    and @anchor == @caret
}

// Only the selection has changed.
spec fn Draft.has_selected(self, before: Draft<Value>, anchor: Int, caret: Int) -> Bool {
  @anchor == anchor
    and @caret == caret
    and @text == before.text
    and identical(@references, before.references)
    and @dismissed == before.dismissed
    and @history.has_same_steps(before.history)
    and @history.row
      == if (anchor, caret) == (before.anchor, before.caret) { before.history.row } else { none }
}

internal spec fn Draft.has_same_message(self, other: Draft<Value>) -> Bool {
  @text == other.text and identical(@references, other.references)
}

// Each trigger that's dismissed in `other` is dismissed here.
internal spec fn Draft.has_dismissals_of(self, other: Draft<Value>) -> Bool {
  every at in other.dismissed { @is_dismissed(at) }
}

// `replace` took its range as typing, as a caret move, as a backspace or as a rewrite.
spec fn Draft.has_taken_range(
  self,
  before: Draft<Value>,
  start: Size,
  end: Size,
  text: Str,
) -> Bool {
  replaced = before.text.bytes[start..end]
  if start == end or text.is_empty() or (start, end) == before.selection() {
    @has_typed(before, start, end, text)
  } else if replaced == text.bytes {
    @has_selected(before, end, end)
  } else if before.is_inside_reference(start) and replaced.starts_with(text.bytes) {
    @has_typed(before, start + text.size, end, "")
  } else {
    @has_rewritten(before, start, end, text, before.change_in_rewrite(start, end, text))
  }
}

// The edit was made as given, as far as it fitted, unless it cut a reference that had to go whole.
// The references that it touched are gone, and all the others remain.
spec fn Draft.has_typed(self, before: Draft<Value>, start: Int, end: Int, inserted: [u8]) -> Bool {
  (first, last) = match before.on_cut {
    :to_text => (start, end)
    :remove => (before.widened_start(start), before.widened_end(end))
  }

  written = before.kept_of(inserted, last - first)
  if start == end and written.is_empty() { return @has_selected(before, start, start) }

  @has_replaced(before, first, last, written)
    and @has_kept_others(before, start, end)
    and @has_only_others(before, start, end)
    and @has_moved_dismissals(before, start, end, written, first)
}

// `start..end` was written again, and `guess` is the part of it that changed. Only the references
// that this touches are gone, and the range was only widened for those. If it doesn't fit, it's
// cut short if it only adds at the end, and otherwise changes nothing.
spec fn Draft.has_rewritten(
  self,
  before: Draft<Value>,
  start: Int,
  end: Int,
  text: [u8],
  guess: changes.Change,
) -> Bool {
  (from, to) = (start + guess.start, start + guess.end)
  (first, last) = match before.on_cut {
    :to_text => (start, end)
    :remove => (min(start, before.widened_start(from)), max(end, before.widened_end(to)))
  }

  written = before.kept_of(text, last - first)
  if written.size < text.size {
    if from < end { return identical(self, before) }
    if written.size == end - start { return @has_selected(before, end, end) }
  }

  @has_replaced(before, first, last, written)
    and @has_kept_others(before, from, to)
    and @has_only_others(before, from, to)
    and @has_moved_dismissals(before, start, end, written, first)
}

// A change that's only a guess is never widened, and goes in whole or not at all.
spec fn Draft.has_corrected_contents(
  self,
  before: Draft<Value>,
  text: [u8],
  caret: Int,
  guess: changes.Change,
) -> Bool {
  if not before.has_room_for(text.size) { return identical(self, before) }

  @text.bytes == text
    and @caret == caret
    and @anchor == caret
    and @has_kept_others(before, guess.start, guess.end)
    and @has_only_others(before, guess.start, guess.end)
    and @has_moved_dismissals(before, guess.start, guess.end, guess.inserted, guess.start)
}

// The dismissed triggers are just those of `before` that outlast an edit of `start..end`. It put
// the text `written` at `placed`, which is before `start` if it removed a reference there. A
// trigger that's written back inside a reference that was kept is that reference's own.
spec fn Draft.has_moved_dismissals(
  self,
  before: Draft<Value>,
  start: Int,
  end: Int,
  written: [u8],
  placed: Int,
) -> Bool {
  growth = @text.size - before.text.size
  (every was in before.dismissed {
    if was < start {
      @is_dismissed(was)
    } else if was >= end {
      @is_dismissed(was + growth)
    } else {
      every place in 0..written.size {
        if before.writes_back(was, start, end, written, place) {
          @is_dismissed(placed + place) or @is_covered(placed + place)
        }
      }
    }
  })
    and every at in @dismissed {
      any was in before.dismissed {
        (was < start and at == was)
          or (was >= end and at == was + growth)
          or before.writes_back(was, start, end, written, at - placed)
      }
    }
}

// An edit of `start..end` writes the trigger at `at` back, at `place` in its text.
spec fn Draft.writes_back(self, at: Int, start: Int, end: Int, written: [u8], place: Int) -> Bool {
  start <= at < end
    and not (start == min(@anchor, @caret) and end == max(@anchor, @caret))
    and dismissals.is_counterpart(@text, start, at, written, written.size, place)
}

spec fn Draft.has_reference(self, start: Int, label: Str, value: Value) -> Bool {
  any each in @references {
    each.start == start and each.label == label and identical(each.value, value)
  }
}

// Each of `before`'s references outside `start..end` is still here, and has moved with its text.
spec fn Draft.has_kept_others(self, before: Draft<Value>, start: Int, end: Int) -> Bool {
  every each in before.references {
    if each.start + each.label.size <= start {
      @has_reference(each.start, each.label, each.value)
    } else if each.start >= end {
      @has_reference(each.start + @text.size - before.text.size, each.label, each.value)
    }
  }
}

// Each reference is one that `before` had outside `start..end`.
spec fn Draft.has_only_others(self, before: Draft<Value>, start: Int, end: Int) -> Bool {
  growth = @text.size - before.text.size
  @references.size <= before.references.size and every each in @references {
    (each.start + each.label.size <= start
        and before.has_reference(each.start, each.label, each.value))
      or (each.start - growth >= end
        and before.has_reference(each.start - growth, each.label, each.value))
  }
}

spec fn Draft.is_covered(self, at: Int) -> Bool {
  any each in @references { each.covers(at) }
}

spec fn Draft.is_inside_reference(self, at: Int) -> Bool {
  any each in @references { each.start < at < each.start + each.label.size }
}

spec fn Draft.widened_start(self, at: Int) -> Int {
  @references.first_where(each => each.start < at < each.start + each.label.size)?.start else at
}

spec fn Draft.widened_end(self, at: Int) -> Int {
  around =
    @references.first_where(each => each.start < at < each.start + each.label.size) else return at
  around.start + around.label.size
}

// The trigger at `start` is dismissed, and the caret is after it, with nothing selected or cut.
internal spec fn Draft.is_typing_after_dismissed(self, start: Int) -> Bool {
  @is_dismissed(start)
    and start < @caret
    and @anchor == @caret
    and every each in @references { not (each.start < @caret < each.start + each.label.size) }
}

spec fn spelled<Value: Owned>(pieces: [Piece<Value>]) -> [u8] {
  last = pieces.last() else return []
  spelled(pieces[..pieces.size - 1]) + match last {
    :text(text) | :reference(text, _) => text.bytes
  }
}

// The reference pieces are exactly these references, in order, and each is where its piece starts.
internal spec fn lists<Value: Owned>(
  pieces: [Piece<Value>],
  references: [Reference<Value>],
) -> Bool {
  last = pieces.last() else return references.size == 0
  earlier = pieces[..pieces.size - 1]
  match last {
    :text(_) => lists(earlier, references)
    :reference(label, value) => references.last() is some(reference)
      and reference.start == spelled(earlier).size
      and reference.label == label
      and identical(reference.value, value)
      and lists(earlier, references[..references.size - 1])
  }
}

spec fn are_tidy<Value: Owned>(pieces: [Piece<Value>]) -> Bool {
  every index, piece in pieces {
    match piece {
      :text(text) => text.size > 0 and (index == 0 or pieces[index - 1] is not :text(_))
      :reference(label, _) => label.size > 0
    }
  }
}
