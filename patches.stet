// Changes a message's text and references in a way that can be taken back.

import ./mentions { Reference }

// Puts `text` in place of `start..end`, and `references` in place of the items `first..last` of the
// message's list. Their positions are those that they'll have afterward.
pub data Patch<Value: Owned> {
  start: Size,
  end: Size,
  text: Text,
  first: Size,
  last: Size,
  references: List<Reference<Value>>,
}

// Whether it would change the text or the references.
pub fn Patch.changes(self, text: Str) -> Bool {
  require @start <= @end and text.is_boundary(@start) and text.is_boundary(@end)

  @first < @last or not @references.is_empty() or text[@start..@end] != @text
}

// Makes the change, and returns the patch that takes it back. References are moved into that one,
// since their values may not be ones that can be copied.
pub fn Patch.apply(
  take self,
  edit text: Text,
  edit references: List<Reference<Value>>,
) -> Patch<Value> {
  require @start <= @end and text.is_boundary(@start) and text.is_boundary(@end)
  require @first <= @last <= references.size

  removed: Text = text[@start..@end]
  text.replace_range(@start, @end, @text)
  growth = @text.size - removed.size
  for edit reference in references[@last..] { reference.start += growth }

  last = @first + @references.size
  taken = exchange(edit references, @first, @last, take @references)
  Patch {
    start: @start,
    end: @start + @text.size,
    text: removed,
    first: @first,
    last,
    references: taken,
  }
}

// Puts `added` in place of `items[first..last]`, and returns those.
fn exchange<T: Owned>(
  edit items: List<T>,
  first: Size,
  last: Size,
  take added: List<T>,
) -> List<T> {
  require first <= last <= items.size

  if first == last {
    items.replace_range(first, last, added)
    return []
  }

  later = items.split_off(last)
  taken = items.split_off(first)
  items.append(added)
  items.append(later)
  taken
}
