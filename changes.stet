// Works out an edit from the text before and after it, for a box that reports only its contents.

// Replaces `start..end` of the earlier text.
pub data Change { start: Size, end: Size, inserted: Str }

// Explains the difference as a key or a paste, if it can be one. Those leave the caret after what
// they inserted, which tells apart edits that the texts alone can't, such as which half of
// "@Al @Al " was deleted. `selection` is a range of `before`, and `caret` is a position in `after`.
pub fn at_caret(before: Str, selection: (Size, Size), after: Str, caret: Size) -> Change? {
  from after

  head = try before.strip_suffix(after[caret..])
  end = head.size
  (selection_start, selection_end) = selection
  is_over_selection = selection_end == end and selection_start <= caret
  start = if is_over_selection { selection_start } else { min(end, caret) }
  if head.bytes[..start] != after.bytes[..start] { return none }
  Change { start, end, inserted: after[start..caret] }
}

// Returns the smallest single change that turns `before` into `after`.
pub fn smallest(before: Str, after: Str) -> Change {
  from after

  start = before.common_prefix(after).size
  kept = before[start..].common_suffix(after[start..]).size
  Change { start, end: before.size - kept, inserted: after[start..after.size - kept] }
}
