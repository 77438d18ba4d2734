// Mentions inside a message. Tell a Draft about each edit and caret move in a text box, and it says
// which query is open.
//
// Every position is a byte offset into the draft's UTF-8 text, and a range leaves out its end.

pub module

import ./triggers as rules

pub type WordCount = rules.WordCount

pub type Boundary = rules.Boundary
pub type Trigger = rules.Trigger
pub type Query = rules.Query

pub type TriggerError = repeated(Char) | whitespace(Char)

TriggerError is Shown {
  fn text(self) -> Text {
    match self {
      :repeated(character) => "the trigger {character} is declared twice"
      :whitespace(character) => "U+{Int(character).hex(4)} is whitespace, so it can't be a trigger"
    }
  }
}

// A position was outside the text or inside a character, or a range ended before it started.
pub data BadRange { start: Int, end: Int }

BadRange is Shown {
  fn text(self) -> Text {
    "{@start}..{@end} isn't a range of whole characters in the text"
  }
}

// A message that's being written.
pub type Draft {
  triggers: List<Trigger>,
  pub readonly text: Text = "",
  pub readonly anchor: Size = 0,  // The selection's other end. It's at the caret if there's none.
  pub readonly caret: Size = 0,
  dismissed: List<Size> = [],  // The position of each trigger whose query was dismissed.
}

// Starts an empty message.
pub fn Draft.new(take triggers: List<Trigger>) -> Draft fails TriggerError {
  var seen = Set<Char>()
  for trigger in triggers {
    if trigger.character.is_space() { fail :whitespace(trigger.character) }
    if seen.has(trigger.character) { fail :repeated(trigger.character) }
    seen.add(trigger.character)
  }

  Draft { triggers }
}

// Returns the query that's being typed at the caret. There's none while text is selected.
pub fn Draft.query(self) -> Query? {
  if @anchor != @caret { return none }
  query = try rules.query_at_end(@triggers, @text[..@caret])
  if @dismissed.has(query.start) { none } else { query }
}

// Closes the open query, if there is one. It stays closed until its trigger is deleted or typed
// over, wherever the caret goes in the meantime.
pub fn Draft.dismiss(edit self) {
  if @query() is some(query) { @dismissed.push(query.start) }
}

pub fn Draft.move_caret(edit self, caret: Int) fails BadRange { @select(caret, caret) }

// Selects the text between two positions, which may be in either order.
pub fn Draft.select(edit self, anchor: Int, caret: Int) fails BadRange {
  check_range(@text, min(anchor, caret), max(anchor, caret))
  @anchor = anchor
  @caret = caret
}

// Types or pastes at the caret, in place of any selection.
pub fn Draft.insert(edit self, inserted: Str) {
  @splice(min(@anchor, @caret), max(@anchor, @caret), inserted)
}

// Replaces `start..end`, and leaves the caret after what was inserted. To delete, insert "".
pub fn Draft.replace(edit self, start: Int, end: Int, inserted: Str) fails BadRange {
  check_range(@text, start, end)
  @splice(start, end, inserted)
}

// Every change to the text goes through here.
fn Draft.splice(edit self, start: Size, end: Size, inserted: Str) {
  // Autocorrect and phone keyboards replace a whole word to change its end. That writes the same
  // trigger back, which isn't a new one unless the user selected it and typed it again.
  is_typed_over = start == min(@anchor, @caret) and end == max(@anchor, @caret)
  rewritten = if is_typed_over { 0 } else { @text[start..end].common_prefix(inserted).size }
  growth = inserted.size - (end - start)
  @dismissed.retain(at => at < start + rewritten or at >= end)
  for edit at in @dismissed {
    if at >= end { at += growth }
  }

  @text.replace_range(start, end, inserted)
  @caret = start + inserted.size
  @anchor = @caret
}

fn check_range(text: Str, start: Int, end: Int) fails BadRange {
  if text.slice(start, end) is none { fail BadRange { start, end } }
}
