// Changes a message's text and references in a way that can be taken back.

import ./messages { Reference }

// Puts `text` in place of `start..end`, and `references` in place of the items `first..last` of the
// message's list. Their positions are those that they'll have afterward.
pub data Patch<Value: Owned> {
  start: Size,
  end: Size,
  text: Text,
  first: Size,
  last: Size,
  references: List<Reference<Value>>,
}

pub fn Patch.growth(self) -> Int { @text.size - (@end - @start) }

pub fn Patch.can_apply(self, text: Str, references: [Reference<Value>]) -> Bool {
  claim result == @is_valid_for(text, references)

  @start <= @end
    and text.is_boundary(@start)
    and text.is_boundary(@end)
    and @first <= @last <= references.size
    and references[@last..].all(each => @end <= each.start <= text.size)
}

// Whether it would change the text or the references.
pub fn Patch.changes(self, text: Str) -> Bool {
  require @start <= @end and text.is_boundary(@start) and text.is_boundary(@end)

  @first < @last or not @references.is_empty() or text[@start..@end] != @text
}

// Makes the change, and returns the patch that takes it back. References are moved into that one,
// since their values may not be ones that can be copied.
// allow(slow-guard): it goes through the later references anyway, to move them.
pub fn Patch.apply(
  take self,
  edit text: Text,
  edit references: List<Reference<Value>>,
) -> Patch<Value> {
  require @can_apply(text, references)
  claim (old self).turns_text(old text, text)
    and (old self).turns_references(old references, references)
  claim result.turns_text(text, old text) and result.turns_references(references, old references)
  claim result.is_valid_for(text, references)
  claim result.start == old @start and result.end == old @start + old @text.size
  claim result.first == old @first and result.last == old @first + old @references.size
  claim (old self).keeps_others(old references, references)
  claim if (old self).is_edit_of(old text, old references) { messages.is_message(text, references) }

  removed: Text = text[@start..@end]
  text.replace_range(@start, @end, @text)
  growth = @growth()
  for edit reference in references[@last..] { reference.start += growth }

  last = @first + @references.size
  taken = exchange(edit references, @first, @last, take @references)
  Patch {
    start: @start,
    end: @start + @text.size,
    text: removed,
    first: @first,
    last,
    references: taken,
  }
}

// Puts `added` in place of `items[first..last]`, and returns those.
fn exchange<T: Owned>(
  edit items: List<T>,
  first: Size,
  last: Size,
  take added: List<T>,
) -> List<T> {
  require first <= last <= items.size
  claim identical(result, (old items)[first..last])
  claim identical(items, (old items)[..first] + old added + (old items)[last..])

  if first == last {
    items.replace_range(first, last, added)
    return []
  }

  later = items.split_off(last)
  taken = items.split_off(first)
  items.append(added)
  items.append(later)
  taken
}

// The claims above are written in terms of these definitions, which are never compiled.

pub spec fn Patch.is_valid_for(self, text: [u8], references: [Reference<Value>]) -> Bool {
  @start <= @end
    and text.is_boundary(@start)
    and text.is_boundary(@end)
    and @first <= @last <= references.size
    and every index in @last..references.size { @end <= references[index].start <= text.size }
}

pub spec fn Patch.turns_text(self, before: [u8], after: [u8]) -> Bool {
  @start <= @end <= before.size and after == before[..@start] + @text.bytes + before[@end..]
}

pub spec fn Patch.turns_references(
  self,
  before: [Reference<Value>],
  after: [Reference<Value>],
) -> Bool {
  added = @references.size - (@last - @first)
  growth = @text.size - (@end - @start)
  @first <= @last <= before.size
    and after.size == before.size + added
    and every index in 0..after.size {
      if index < @first {
        identical(after[index], before[index])
      } else if index < @first + @references.size {
        identical(after[index], @references[index - @first])
      } else {
        is_moved(before[index - added], growth, after[index])
      }
    }
}

spec fn is_moved<Value: Owned>(
  before: Reference<Value>,
  growth: Int,
  after: Reference<Value>,
) -> Bool {
  after.start == before.start + growth
    and after.label == before.label
    and identical(after.value, before.value)
}

// The references that it takes out are just those that overlap its range.
pub spec fn Patch.takes_overlapping(self, references: [Reference<Value>]) -> Bool {
  every index, each in references {
    (index < @first) == (each.start + each.label.size <= @start)
      and (index >= @last) == (each.start >= @end)
  }
}

// It takes the references that it touches out of a whole message, and puts in at most one, whose
// label is all of its text.
spec fn Patch.is_edit_of(self, text: [u8], references: [Reference<Value>]) -> Bool {
  messages.is_message(text, references)
    and @takes_overlapping(references)
    and @references.size <= 1
    and every each in @references {
      each.start == @start and each.label == @text and each.label.size > 0
    }
}

// Each reference that it doesn't take out is still there, and has moved with its text.
spec fn Patch.keeps_others(self, before: [Reference<Value>], after: [Reference<Value>]) -> Bool {
  (every index, each in before {
    if index < @first { identical(after[index], each) }
  })
    and every index, each in before {
      if index >= @last {
        is_moved(each, @text.size - (@end - @start), after[index + after.size - before.size])
      }
    }
}
