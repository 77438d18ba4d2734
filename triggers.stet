// Decides, from the text before the caret, whether a query is being typed.

part proofs/words

import unicode

// Where a trigger may open a query. Each rule also allows what the ones before it do.
pub type Boundary =
  | message_start
  | line_start
  | after_space
  | word_start  // Also after punctuation or an emoji, as in "(@ada", but not in "ada_@example.com".
  | word_start_or_unspaced  // Also after a letter of a script that has no spaces, such as Chinese.

pub type WordCount = Int where it >= 1

pub data Trigger {
  character: Char,
  boundary: Boundary = :word_start,
  max_words: WordCount = 1,  // The space after this many words closes the query.
  closers: Text = "",        // Any of these characters closes the query.
}

// What's being typed after a trigger. `start..end` covers the trigger and `text`.
pub data Query { trigger: Char, text: Text, start: Size, end: Size }

// What comes just before a position in the text.
type Context = message_start | line_start | space | punctuation | unspaced_word | word

table allows(boundary: Boundary, context: Context) -> Bool {
  _                       | :word          => false
  :word_start_or_unspaced | _              => true
  _                       | :unspaced_word => false
  :word_start             | _              => true
  _                       | :punctuation   => false
  :after_space            | _              => true
  _                       | :space         => false
  :line_start             | _              => true
  :message_start          | :line_start    => false
  :message_start          | :message_start => true
}

// Returns the query that ends where `text` does, if there is one. Only the last trigger that's at
// its boundary counts, so when that one's query closes, an earlier one doesn't come back.
pub fn query_at_end(triggers: [Trigger], text: Str) -> Query? {
  claim every start in 0..text.size {
    (result?.start == start) == starts_query(triggers, text, start)
  }

  claim if result is some(query) { not is_inside_word(triggers, text, query.start) } by {
    if result is some(query) { words_open_nothing(triggers, text, query.start) }
  }

  claim if result is some(query) { query.is_spelled_in(text) and query.end == text.size }
  claim if result is some(query) {
    any each in triggers { each.character == query.trigger }
  }

  (start, trigger) = try last_opener(triggers, text)
  typed = text[start + trigger.character.utf8_size()..]
  if not trigger.admits(typed) { return none }
  Query { trigger: trigger.character, text: typed, start, end: text.size }
}

// Reads forward, since looking back from each trigger would take quadratic time on "a#####…".
fn last_opener(triggers: [Trigger], text: Str) -> (Size, Trigger)? {
  claim if result is some((start, trigger)) {
    triggers.has(trigger) and char_at(text, start) == trigger.character
  }

  claim if result is some((start, trigger)) { opener_at(triggers, text, start) == trigger }
  claim every later in (text.bytes.find_last('\n') else -1) + 1..text.size {
    if opener_at(triggers, text, later) is not none {
      result is some((start, _)) and later <= start
    }
  }

  // No query crosses a line break, so earlier lines needn't be read.
  line_start = text.bytes.find_last('\n').map(at => at + 1) else 0
  var context: Context = if line_start == 0 { :message_start } else { :line_start }
  var previous: Char? = none, opener: (Size, Trigger)? = none
  var rest = text[line_start..]
  loop {
    invariant rest.size <= text.size and rest.bytes == text.bytes[text.size - rest.size..]
    invariant line_start <= text.size - rest.size
    invariant context.describes(text, text.size - rest.size)
    invariant previous
      == if text.size - rest.size == line_start {
        none
      } else {
        char_before(text, text.size - rest.size)
      }

    invariant every later in line_start..text.size - rest.size {
      if opener_at(triggers, text, later) is not none {
        opener is some((start, _)) and later <= start
      }
    }

    at = text.size - rest.size
    character = rest.next_char() else break

    // Only the first of a run can open, so the second colon of "std::vec" is still in its word.
    if previous != character
        and triggers.first_where(each => each.character == character) is some(trigger)
        and allows(trigger.boundary, context) {
      opener = (at, trigger)
    }

    context = context.after(character)
    previous = character
  }

  opener
}

// Whether `typed`, which follows the trigger, can still be the start of a name.
fn Trigger.admits(self, typed: Str) -> Bool {
  claim result == @could_name(typed)

  if starts_with_mark(typed) { return false }

  var words = 1, is_word_empty = true
  for character in typed.chars {
    invariant _rest.size <= typed.size and _rest.bytes == typed.bytes[typed.size - _rest.size..]
    invariant words == 1 + spaces_before(typed, typed.size - _rest.size) and words <= @max_words
    invariant is_word_empty == is_word_empty_at(typed, typed.size - _rest.size)
    invariant every at in 0..typed.size - _rest.size { not @is_closed_at(typed, at) }

    if is_line_break(character) or @closers.chars.has(character) { return false }
    if character.is_space() {
      if is_word_empty or words == @max_words { return false }
      words += 1
    }

    is_word_empty = character.is_space()
  }

  true
}

// A mark after a trigger makes it part of another character, such as the keycap emoji for #.
pub fn starts_with_mark(text: Str) -> Bool {
  claim result == is_mark_at(text, 0)

  text.chars.first() is some(first) and is_mark(first)
}

fn Context.after(self, character: Char) -> Context {
  claim result == match kind_of(character) {
    :letter => Context.word
    :unspaced_letter => :unspaced_word
    :line_break => :line_start
    :space => :space
    :zero_width_space => if self is :word { :word } else { :space }
    :attached => self
    :joiner => if self is :word | :unspaced_word { self } else { :punctuation }
    :other => :punctuation
  }

  // These two need no table.
  if character is 'a'..='z' | 'A'..='Z' | '0'..='9' { return :word }
  if continues_word(character) {
    return if self is :word | :unspaced_word { self } else { :punctuation }
  }

  if is_letter_or_number(character) {
    return if is_unspaced(character) { :unspaced_word } else { :word }
  }

  if is_line_break(character) { return :line_start }
  if character.is_space() { return :space }

  // Khmer and Thai end a word with this. In a script that has spaces, it's just invisible.
  if character == zero_width_space and self is not :word { return :space }
  if is_mark(character) or unicode.category(character) is :format { return self }
  :punctuation
}

const zero_width_space: Char = '\u{200b}'

fn is_line_break(character: Char) -> Bool {
  character is '\n'..='\r' | '\u{85}' | '\u{2028}' | '\u{2029}'
}

fn is_letter_or_number(character: Char) -> Bool {
  unicode.is_letter(character)
    or unicode.is_digit(character)
    or unicode.category(character) is :letter_number | :other_number
}

fn is_mark(character: Char) -> Bool {
  unicode.category(character) is :nonspacing_mark | :spacing_mark | :enclosing_mark
}

// The punctuation that an email address may have up to its at sign, and the curly apostrophe that
// keyboards put for the straight one. It also covers links, such as "example.com/@ada".
fn continues_word(character: Char) -> Bool {
  character == '’' or (Int(character) < 128 and address_punctuation.has(u8(Int(character))))
}

const address_punctuation = ascii_set("!\"#$%&'*+-./=?@^_`\{|}~")

fn is_unspaced(character: Char) -> Bool {
  // Unicode assigns some Japanese letters to no one script, such as the long vowel mark.
  character is 'ー' | 'ｰ' | 'ﾞ' | 'ﾟ' | '〆' | '〱'..='〵' | '〼'
    or unicode.script(character) is :han | :hiragana | :katakana | :thai | :lao | :khmer | :myanmar
}

// The claims above are written in terms of these definitions, which are never compiled.

// The character that starts at `at`. There's none outside the text, or inside a character.
pub spec fn char_at(text: [u8], at: Int) -> Char? {
  if 0 <= at < text.size and utf8_whole(text, at) {
    Char.of(u32(utf8_point(text, at)))
  } else {
    none
  }
}

pub spec fn is_mark_at(text: [u8], at: Int) -> Bool {
  char_at(text, at) is some(character)
    and unicode.category(character) is :nonspacing_mark | :spacing_mark | :enclosing_mark
}

// The query's range of `text` holds its trigger, then its text, and nothing else.
pub spec fn Query.is_spelled_in(self, text: [u8]) -> Bool {
  @start < @end <= text.size
    and char_at(text, @start) == @trigger
    and @start + @trigger.utf8_size() + @text.size == @end
    and text[@end - @text.size..@end] == @text.bytes
}

// What a character means for a trigger that comes after it.
spec type Kind =
  | letter
  | unspaced_letter
  | line_break
  | space
  | zero_width_space
  | attached
  | joiner
  | other

spec fn kind_of(character: Char) -> Kind {
  if character is 'a'..='z' | 'A'..='Z' | '0'..='9' { return :letter }
  if character is '!'..='\'' | '*' | '+' | '-' | '.' | '/' | '=' | '?' | '@' | '^'..='`' | '{'..='~'
      | '’' {
    return :joiner
  }

  if unicode.is_letter(character)
      or unicode.is_digit(character)
      or unicode.category(character) is :letter_number | :other_number {
    if character is 'ー' | 'ｰ' | 'ﾞ' | 'ﾟ' | '〆' | '〱'..='〵' | '〼'
        or unicode.script(character) is :han | :hiragana | :katakana | :thai | :lao | :khmer
          | :myanmar {
      return :unspaced_letter
    }

    return :letter
  }

  if character is '\n'..='\r' | '\u{85}' | '\u{2028}' | '\u{2029}' { return :line_break }
  if character.is_space() { return :space }
  if character == '\u{200b}' { return :zero_width_space }
  if unicode.category(character) is :nonspacing_mark | :spacing_mark | :enclosing_mark | :format {
    return :attached
  }

  :other
}

spec fn kind_at(text: [u8], at: Int) -> Kind? { kind_of(try char_at(text, at)) }

spec fn char_before(text: [u8], at: Int) -> Char? {
  char_at(text, at - 1)
    else char_at(text, at - 2)
    else char_at(text, at - 3)
    else char_at(text, at - 4)
}

// The kind of the last character before `at` that isn't attached to another. A zero-width space is
// attached to a word of a script that has spaces, and anywhere else it's a space.
spec fn kind_before(text: [u8], at: Int) -> Kind? {
  if at <= 0 { return none }
  match kind_at(text, at - 1) {
    none | some(:attached) => kind_before(text, at - 1)
    some(:zero_width_space) => if kind_before_joiners(text, at - 1) is some(:letter) {
      kind_before(text, at - 1)
    } else {
      :space
    }
    some(kind) => kind
  }
}

// The same, but it also looks past the punctuation that continues a word.
spec fn kind_before_joiners(text: [u8], at: Int) -> Kind? {
  if at <= 0 { return none }
  match kind_at(text, at - 1) {
    none | some(:attached) | some(:joiner) => kind_before_joiners(text, at - 1)
    some(:zero_width_space) => if kind_before_joiners(text, at - 1) is some(:letter) {
      :letter
    } else {
      :space
    }
    some(kind) => kind
  }
}

spec fn is_at_boundary(boundary: Boundary, text: [u8], at: Int) -> Bool {
  match boundary {
    :message_start => kind_before(text, at) is none
    :line_start => kind_before(text, at) is none | some(:line_break)
    :after_space => kind_before(text, at) is none | some(:line_break) | some(:space)
    :word_start => kind_before_joiners(text, at) is not some(:letter) | some(:unspaced_letter)
    :word_start_or_unspaced => kind_before_joiners(text, at) is not some(:letter)
  }
}

// The declared trigger at `at`, if it's at its boundary and is the first of its run.
spec fn opener_at(triggers: [Trigger], text: [u8], at: Int) -> Trigger? {
  character = try char_at(text, at)
  if character == '\n' { return none }  // Draft.new refuses it as a trigger.
  trigger = try triggers.first_where(each => each.character == character)
  if is_at_boundary(trigger.boundary, text, at) and char_before(text, at) != character {
    trigger
  } else {
    none
  }
}

spec fn spaces_before(typed: [u8], at: Int) -> Int {
  claim result >= 0

  if at <= 0 { return 0 }
  spaces_before(typed, at - 1)
    + if char_at(typed, at - 1) is some(each) and each.is_space() { 1 } else { 0 }
}

spec fn is_word_empty_at(typed: [u8], at: Int) -> Bool {
  at == 0 or (char_before(typed, at) is some(last) and last.is_space())
}

// Whether the character at `at`, in what's typed after the trigger, closes its query.
spec fn Trigger.is_closed_at(self, typed: [u8], at: Int) -> Bool {
  character = char_at(typed, at) else return false
  character is '\n'..='\r' | '\u{85}' | '\u{2028}' | '\u{2029}'
    or @closers.chars.has(character)
    or (character.is_space()
      and (is_word_empty_at(typed, at) or spaces_before(typed, at) + 1 == @max_words))
    or (at == 0 and is_mark_at(typed, at))
}

spec fn Trigger.could_name(self, typed: [u8]) -> Bool {
  every at in 0..typed.size { not @is_closed_at(typed, at) }
}

// The text ends with a query whose trigger is at `start`.
pub spec fn starts_query(triggers: [Trigger], text: [u8], start: Int) -> Bool {
  trigger = opener_at(triggers, text, start) else return false
  start + trigger.character.utf8_size() <= text.size
    and trigger.could_name(text[start + trigger.character.utf8_size()..])
    and every later in start + 1..text.size { opener_at(triggers, text, later) is none }
}

spec fn Context.describes(self, text: [u8], at: Int) -> Bool {
  (self is :message_start) == (kind_before(text, at) is none)
    and (self is :line_start) == (kind_before(text, at) is some(:line_break))
    and (self is :space) == (kind_before(text, at) is some(:space))
    and (self is :word) == (kind_before_joiners(text, at) is some(:letter))
    and (self is :unspaced_word) == (kind_before_joiners(text, at) is some(:unspaced_letter))
}

// The harm that the boundary rules must prevent, in words that share no list with them. The trigger
// at `at` comes after a letter or a digit, with only accents and an address's punctuation between.
// If its script has spaces, there may be invisible characters too.
pub spec fn is_inside_word(triggers: [Trigger], text: [u8], at: Int) -> Bool {
  any letter in 0..at {
    char_at(text, letter) is some(character)
      and (unicode.is_letter(character) or unicode.is_digit(character))
      and not (has_no_spaces(character) and allows_unspaced(triggers, text, at))
      and every between in letter + 1..at { is_part_of_word(text, between, character) }
  }
}

spec fn has_no_spaces(character: Char) -> Bool {
  character is 'ー' | 'ｰ' | 'ﾞ' | 'ﾟ' | '〆' | '〱'..='〵' | '〼'
    or unicode.script(character) is :han | :hiragana | :katakana | :thai | :lao | :khmer | :myanmar
}

spec fn allows_unspaced(triggers: [Trigger], text: [u8], at: Int) -> Bool {
  any each in triggers {
    char_at(text, at) == each.character and each.boundary is :word_start_or_unspaced
  }
}

// No mark or invisible character is also a letter, a digit or a space. The prover can't compare
// tables of this size, so triggers.tests tries every character.
spec fn is_accent(character: Char) -> Bool {
  unicode.category(character) is :nonspacing_mark | :spacing_mark | :enclosing_mark
    and not (unicode.is_letter(character) or unicode.is_digit(character) or character.is_space())
}

spec fn is_invisible(character: Char) -> Bool {
  unicode.category(character) is :format
    and not (unicode.is_letter(character) or unicode.is_digit(character) or character.is_space())
}

// What's at `at` goes on with the word of `letter`. The punctuation is RFC 5322's atext, and the
// dot.
spec fn is_part_of_word(text: [u8], at: Int, letter: Char) -> Bool {
  character = char_at(text, at) else return true
  is_accent(character)
    or (is_invisible(character) and not has_no_spaces(letter))
    or character is '!' | '#' | '$' | '%' | '&' | '\'' | '*' | '+' | '-' | '/' | '=' | '?' | '^'
      | '_' | '`' | '{' | '|' | '}' | '~' | '.'
}
