// Decides, from the text before the caret, whether a query is being typed.

import unicode

// Where a trigger may open a query. Each rule also allows what the ones before it do.
pub type Boundary =
  | message_start
  | line_start
  | after_space
  | word_start  // Also after punctuation or an emoji, as in "(@ada", but not in "ada_@example.com".
  | word_start_or_unspaced  // Also after a letter of a script that has no spaces, such as Chinese.

pub type WordCount = Int where it >= 1

pub data Trigger {
  character: Char,
  boundary: Boundary = :word_start,
  max_words: WordCount = 1,  // The space after this many words closes the query.
  closers: Text = "",        // Any of these characters closes the query.
}

// What's being typed after a trigger. `start..end` covers the trigger and `text`.
pub data Query { trigger: Char, text: Text, start: Size, end: Size }

// What comes just before a position in the text.
type Context = message_start | line_start | space | punctuation | unspaced_word | word

table allows(boundary: Boundary, context: Context) -> Bool {
  _                       | :word          => false
  :word_start_or_unspaced | _              => true
  _                       | :unspaced_word => false
  :word_start             | _              => true
  _                       | :punctuation   => false
  :after_space            | _              => true
  _                       | :space         => false
  :line_start             | _              => true
  :message_start          | :line_start    => false
  :message_start          | :message_start => true
}

// Returns the query that ends where `text` does, if there is one. Only the last trigger that's at
// its boundary counts, so when that one's query closes, an earlier one doesn't come back.
pub fn query_at_end(triggers: [Trigger], text: Str) -> Query? {
  claim if result is some(query) { query.is_spelled_in(text) and query.end == text.size }
  claim if result is some(query) {
    any each in triggers { each.character == query.trigger }
  }

  (start, trigger) = try last_opener(triggers, text)
  typed = text[start + trigger.character.utf8_size()..]
  if not trigger.admits(typed) { return none }
  Query { trigger: trigger.character, text: typed, start, end: text.size }
}

// Reads forward, since looking back from each trigger would take quadratic time on "a#####…".
fn last_opener(triggers: [Trigger], text: Str) -> (Size, Trigger)? {
  claim if result is some((start, _)) { not follows_letter_or_digit(text, start) }
  claim if result is some((start, trigger)) {
    triggers.has(trigger) and char_at(text, start) == trigger.character
  }

  // No query crosses a line break, so earlier lines needn't be read.
  line_start = text.bytes.find_last('\n').map(at => at + 1) else 0
  var context: Context = if line_start == 0 { :message_start } else { :line_start }
  var previous: Char? = none, opener: (Size, Trigger)? = none
  var rest = text[line_start..]
  loop {
    invariant rest.size <= text.size and rest.bytes == text.bytes[text.size - rest.size..]
    invariant if follows_letter_or_digit(text, text.size - rest.size) { context is :word }
    invariant if opener is some((start, trigger)) {
      triggers.has(trigger) and char_at(text, start) == trigger.character
    }

    at = text.size - rest.size
    character = rest.next_char() else break

    // Only the first of a run can open, so the second colon of "std::vec" is still in its word.
    if previous != character
        and triggers.first_where(each => each.character == character) is some(trigger)
        and allows(trigger.boundary, context) {
      opener = (at, trigger)
    }

    context = context.after(character)
    previous = character
  }

  opener
}

// Whether `typed`, which follows the trigger, can still be the start of a name.
fn Trigger.admits(self, typed: Str) -> Bool {
  // A mark makes the trigger part of another character, such as the keycap emoji for #.
  if typed.chars.first() is some(first) and is_mark(first) { return false }

  var words = 1, is_word_empty = true
  for character in typed.chars {
    if is_line_break(character) or @closers.chars.has(character) { return false }
    if character.is_space() {
      if is_word_empty or words == @max_words { return false }
      words += 1
    }

    is_word_empty = character.is_space()
  }

  true
}

fn Context.after(self, character: Char) -> Context {
  if character is 'a'..='z' | 'A'..='Z' | '0'..='9' { return :word }  // This needs no table.
  if is_letter_or_number(character) {
    return if is_unspaced(character) { :unspaced_word } else { :word }
  }

  if is_line_break(character) { return :line_start }
  if character.is_space() or character == zero_width_space { return :space }
  if is_mark(character) or unicode.category(character) is :format { return self }
  if self is :word | :unspaced_word and continues_word(character) { return self }
  :punctuation
}

const zero_width_space: Char = '\u{200b}'

fn is_line_break(character: Char) -> Bool {
  character is '\n'..='\r' | '\u{85}' | '\u{2028}' | '\u{2029}'
}

fn is_letter_or_number(character: Char) -> Bool {
  unicode.is_letter(character)
    or unicode.is_digit(character)
    or unicode.category(character) is :letter_number | :other_number
}

fn is_mark(character: Char) -> Bool {
  unicode.category(character) is :nonspacing_mark | :spacing_mark | :enclosing_mark
}

// The punctuation that an email address may have up to its at sign, and the curly apostrophe that
// keyboards put for the straight one. It also covers links, such as "example.com/@ada".
fn continues_word(character: Char) -> Bool { "!\"#$%&'*+-./=?@^_`\{|}~’".chars.has(character) }

fn is_unspaced(character: Char) -> Bool {
  // Japanese words often end in a long vowel mark, which Unicode assigns to no one script.
  character is 'ー' | 'ｰ'
    or unicode.script(character) is :han | :hiragana | :katakana | :thai | :lao | :khmer | :myanmar
}

// The claims above are written in terms of these definitions, which are never compiled.

// The character that starts at `at`. There's none outside the text, or inside a character.
pub spec fn char_at(text: [u8], at: Int) -> Char? {
  if 0 <= at < text.size and utf8_whole(text, at) {
    Char.of(u32(utf8_point(text, at)))
  } else {
    none
  }
}

// The query's range of `text` holds its trigger, then its text, and nothing else.
pub spec fn Query.is_spelled_in(self, text: [u8]) -> Bool {
  @start < @end <= text.size
    and char_at(text, @start) == @trigger
    and @start + @trigger.utf8_size() + @text.size == @end
    and text[@end - @text.size..@end] == @text.bytes
}

// Whether the character before `at` is an ASCII letter or digit.
pub spec fn follows_letter_or_digit(text: Str, at: Int) -> Bool {
  0 < at <= text.size and text[at - 1] is 'a'..='z' | 'A'..='Z' | '0'..='9'
}
