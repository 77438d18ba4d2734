// An edit of a draft, once it's been decided. An edit takes three forms in turn, since each answers
// a different question.
//
// 1. A Change, in changes.stet, says what the user altered. A box may report much more text than
//    that, so it's worked out from the old text and the new, and may be a guess.
// 2. An Edit says what the draft does about it. Its range takes in any reference that has to go
//    whole, and it's held to the limit. It still has the range as reported, with what was only
//    written back, because the caret and the dismissals go by that.
// 3. A Patch, in patches.stet, says what's swapped in the message, and nothing more. It owns its
//    text and its references, so the history can keep the one that takes the edit back.

// Puts `written` in place of `start..end`, and leaves the caret at `caret`.
pub data Edit {
  start: Size,
  end: Size,
  written: Str,

  // The range that the user edited, before it was widened to a reference, or none if they accepted
  // a suggestion.
  reported: (Size, Size)?,
  caret: Size,

  // This much at each end of `written` was there already, and its references are kept.
  head: Size = 0,
  tail: Size = 0,
}
  where head + tail <= min(end - start, written.size)
    and (reported is not some((from, to)) or start <= from <= to <= end)
    and written.is_boundary(head)
    and written.is_boundary(written.size - tail)

// What it replaces is whole characters of the text, with its head and its tail or without them.
pub fn Edit.has_valid_ranges(self, text: Str) -> Bool {
  text.is_boundary(@start)
    and text.is_boundary(@end)
    and text.is_boundary(@start + @head)
    and text.is_boundary(@end - @tail)
}

// Its head and its tail are in the text too, and its caret will be between characters.
pub fn Edit.is_valid_for(self, text: Str) -> Bool {
  stop = @start + @written.size
  @has_valid_ranges(text)
    and text.bytes[@start..@start + @head] == @written.bytes[..@head]
    and text.bytes[@end - @tail..@end] == @written.bytes[@written.size - @tail..]
    and if @caret < @start {
      text.is_boundary(@caret)
    } else if @caret <= stop {
      @written.is_boundary(@caret - @start)
    } else {
      text.is_boundary(@end + (@caret - stop))
    }
}

// Returns a key or a backspace as if it had been reported by itself, without the text that the
// keyboard wrote back before it. So it can join a row's step, however it was reported.
pub fn Edit.bare_stroke(self) -> Edit {
  from self
  require @written.is_boundary(min(@end - @start, @written.size))

  same = min(@end - @start, @written.size)
  start = @start + same
  Edit { start, end: @end, written: @written[same..], reported: (start, @end), caret: @caret }
}
