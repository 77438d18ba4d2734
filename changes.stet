// Works out what an edit did, from the text before and after it.

// Replaces `start..end` of the earlier text.
pub data Change { start: Size, end: Size, inserted: Str }

// Explains the difference as a key or a paste, if it can be one. Those leave the caret after what
// they inserted, which tells apart edits that the texts alone can't, such as which half of
// "@Al @Al " was deleted. `selection` is a range of `before`, and `caret` is a position in `after`.
pub fn at_caret(before: Str, selection: (Size, Size), after: Str, caret: Size) -> Change? {
  from after
  require selection.0 <= selection.1
    and before.is_boundary(selection.0)
    and after.is_boundary(caret)
  claim result?.start == key_start(before, selection, after, caret)
  claim if result is some(change) {
    change.turns(before, after) and change.start + change.inserted.size == caret
  }

  head = try before.strip_suffix(after[caret..])
  end = head.size
  (selection_start, selection_end) = selection
  is_over_selection = selection_end == end and selection_start <= caret
  start = if is_over_selection { selection_start } else { min(end, caret) }
  if head.bytes[..start] != after.bytes[..start] { return none }
  Change { start, end, inserted: after[start..caret] }
}

// Explains the difference as text that was added or deleted at the end, if it can be.
pub fn at_end(before: Str, after: Str) -> Change? {
  from after
  claim (result is not none) == (after.starts_with(before) or before.starts_with(after))
  claim if result is some(change) {
    change.turns(before, after)
      and change.start == min(before.size, after.size)
      and change.end == before.size
  }

  if after.strip_prefix(before) is some(added) {
    return Change { start: before.size, end: before.size, inserted: added }
  }

  if not before.starts_with(after) { return none }
  Change { start: after.size, end: before.size, inserted: "" }
}

// Returns the smallest single change that turns `before` into `after`. Where several would, it's
// the earliest that leaves the first `head` bytes alone, which the two texts have to share.
pub fn smallest(before: Str, after: Str, head: Size) -> Change {
  from after
  require before.is_boundary(head) and after.is_boundary(head)
  require before.bytes[..head] == after.bytes[..head]
  claim result.turns(before, after) and result.is_smallest(before, after) and head <= result.start
  claim every size in 0..=min(before.size, after.size) - head {
    if before.is_boundary(before.size - size)
        and before.bytes[before.size - size..] == after.bytes[after.size - size..] {
      result.end <= before.size - size
    }
  }

  claim every at in 0..=min(result.end, result.start + result.inserted.size) {
    if before.is_boundary(at) and before.bytes[..at] == after.bytes[..at] { at <= result.start }
  }

  // Str's common_suffix and common_prefix give the same answers, but don't claim the longest.
  var kept = before.bytes[head..].common_suffix(after.bytes[head..]).size
  while not before.is_boundary(before.size - kept) { kept -= 1 }

  (end, stop) = (before.size - kept, after.size - kept)
  var start = before.bytes[..end].common_prefix(after.bytes[..stop]).size
  while not before.is_boundary(start) { start -= 1 }

  // The same whole characters come before it in both texts.
  prove before.bytes[..start] == after.bytes[..start] and after.is_boundary(start)

  // No change is smaller, since the shared start is kept as far as the shared end allows.
  prove every at in 0..=min(before.size, after.size) {
    if before.is_boundary(at) and before.bytes[..at] == after.bytes[..at] {
      min(at, min(end, stop)) <= start
    }
  }

  // And all of the shared end is kept, unless it reaches `head`.
  prove every at in 0..=before.size {
    if before.is_boundary(at)
        and before.size - at <= after.size
        and before.bytes[at..] == after.bytes[after.size - (before.size - at)..] {
      end <= at or min(end, stop) == head
    }
  }

  Change { start, end, inserted: after[start..stop] }
}

// Returns the one character that `longer` has after all of `shorter`, if that's how they differ.
pub fn added_character(shorter: Str, longer: Str) -> Char? {
  var rest = try longer.strip_prefix(shorter)
  character = try rest.next_char()
  if rest.is_empty() { character } else { none }
}

// The claims above are written in terms of these definitions, which are never compiled.

pub spec fn Change.turns(self, before: [u8], after: [u8]) -> Bool {
  @start <= @end
    and before.is_boundary(@start)
    and before.is_boundary(@end)
    and after == before[..@start] + @inserted.bytes + before[@end..]
}

// It keeps at least as much as any other change that gives the same text.
pub spec fn Change.is_smallest(self, before: [u8], after: [u8]) -> Bool {
  every start in 0..=before.size {
    every end in start..=before.size {
      if before.is_boundary(start)
          and before.is_boundary(end)
          and differ_only_in(before, start, end, after, after.size - (before.size - end)) {
        @end - @start <= end - start
      }
    }
  }
}

// Where the edit began, if it was typed over the selection, or else only inserted or only deleted,
// and left the caret after it.
pub spec fn key_start(before: [u8], selection: (Size, Size), after: [u8], caret: Int) -> Int? {
  end = before.size - (after.size - caret)
  if selection.1 == end and differ_only_in(before, selection.0, end, after, caret) {
    return selection.0
  }

  if differ_only_in(before, end, end, after, caret) { return end }
  if differ_only_in(before, caret, end, after, caret) { return caret }
  none
}

// The texts are the same, apart from `before[start..end]` and `after[start..stop]`.
spec fn differ_only_in(before: [u8], start: Int, end: Int, after: [u8], stop: Int) -> Bool {
  0 <= start <= end <= before.size
    and start <= stop <= after.size
    and before[..start] == after[..start]
    and before[end..] == after[stop..]
}
