// A message is a text, and a list of the references in it, in the order of the text.

// An accepted suggestion, which the text shows as `label` at `start`.
pub data Reference<Value: Owned> { start: Size, label: Text, value: Value }

pub fn Reference.end(self) -> Int { @start + @label.size }

// Whether the range has some of the reference in it, or is a position strictly inside it.
internal fn Reference.overlaps(self, start: Size, end: Size) -> Bool {
  @start < end and start < @end()
}

pub fn is_covered<Value: Owned>(at: Size, references: [Reference<Value>]) -> Bool {
  claim if are_in_order(references) {
    result == any each in references { each.covers(at) }
  }

  next = references.partition_point(each => each.end() <= at)
  next < references.size and references[next].start <= at
}

// The claims about a message are written in terms of these definitions, which are never compiled.

internal spec fn Reference.is_shown_in(self, text: [u8]) -> Bool {
  @label.size > 0
    and @start + @label.size <= text.size
    and text[@start..@start + @label.size] == @label.bytes
}

internal spec fn Reference.covers(self, at: Int) -> Bool { @start <= at < @start + @label.size }

pub spec fn are_in_order<Value: Owned>(references: [Reference<Value>]) -> Bool {
  every later in 0..references.size {
    every earlier in 0..later {
      references[earlier].start + references[earlier].label.size <= references[later].start
    }
  }
}

pub spec fn is_message<Value: Owned>(text: [u8], references: [Reference<Value>]) -> Bool {
  are_in_order(references) and every each in references { each.is_shown_in(text) }
}
