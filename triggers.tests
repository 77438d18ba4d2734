const person = Trigger { character: '@', max_words: 3 }
const topic = Trigger { character: '#', closers: ",。" }

fn typed(text: Str) -> Text? { query_at_end([person, topic], text)?.text }

fn opens(boundary: Boundary, before: Str) -> Bool {
  query_at_end([Trigger { character: '@', boundary }], "{before}@a") is not none
}

test "a query runs from its trigger to the end, and is measured in bytes" {
  expect query_at_end([person], "é @Zoë") == Query { trigger: '@', text: "Zoë", start: 3, end: 8 }
  expect query_at_end([Trigger { character: '＠' }], "a\n＠b")
    == Query { trigger: '＠', text: "b", start: 2, end: 6 }

  expect typed("@") == ""
  expect typed(each("", "no trigger", ":undeclared")) is none
}

test "a trigger in the middle of a word opens nothing" {
  before = each(
    "ada",
    "ada7",
    "zoë",
    "zoe\u{308}",
    "иван",
    "राम\u{940}",
    "민수",
    "x²",
    "a\u{ad}",
    "a\u{200b}",
  )
  expect not opens(each(Boundary.all), before)
}

test "every letter and digit is part of a word, and every mark goes with what it follows" {
  for code in 0..0x11_0000 {
    character = Char.of(u32(code)) else continue
    is_letter_or_digit = unicode.is_letter(character) or unicode.is_digit(character)
    if is_letter_or_digit { expect not opens(:word_start, "{character}") }
    if unicode.category(character) is :nonspacing_mark | :spacing_mark | :enclosing_mark {
      expect not is_letter_or_digit and not character.is_space()
      expect not opens(:word_start, "a{character}") and opens(:after_space, " {character}")
    }
  }
}

test "no invisible character ends a word of a script that has spaces" {
  for code in 0..0x11_0000 {
    character = Char.of(u32(code)) else continue
    if unicode.category(character) is not :format { continue }
    expect not (unicode.is_letter(character) or unicode.is_digit(character) or character.is_space())
    for word in ["ada", "иван", "민수", "r2", "zoe\u{308}", "ada.", "你好ada"] {
      expect Boundary.all.all(boundary => not opens(boundary, "{word}{character}"))
    }
  }
}

test "of printable ASCII, only what an address can't end in lets a new word start" {
  starters =
    List.filled_by(95, code => Char(u8(code + 32))).filter(each => opens(:word_start, "a{each}"))
  expect Text.from_chars(starters) == " (),:;<>[\\]"
}

test "an email address or a link opens nothing" {
  before = each("ada_", "c++", "ada.l-", "o’", "\"ada l\"", "https://example.com/")
  expect not opens(each(Boundary.all), "see {before}")
  expect typed("example.com/#top") is none
}

test "a zero-width space doesn't end a word of a script that has spaces" {
  text = each("ada\u{200b}@example.com", "ada.\u{200b}\u{200b}@ex", "r2\u{200b}@ex")
  trigger = Trigger { character: '@', boundary: each(Boundary.all), max_words: 3 }
  expect query_at_end([trigger], text) is none
}

test "anywhere else, a zero-width space counts as a space before a trigger" {
  before = each("สวัสดี", "hi ", "hi,", "សួស្តី", "ada你好.", "")
  boundary = each(Boundary.after_space, :word_start, :word_start_or_unspaced)
  trigger = Trigger { character: '@', boundary, max_words: 3 }
  expect query_at_end([trigger], "{before}\u{200b}@ad")?.text == "ad"
  expect not opens(:line_start, "{before}\u{200b}")
}

test "a zero-width space is part of a query, and only a Thai digit lets one end a Thai word" {
  one_word = [Trigger { character: '@' }]
  expect query_at_end(one_word, "@a\u{200b}b")?.text == "a\u{200b}b"
  expect query_at_end(one_word, "สวัสดี1\u{200b}@ad") is none
  expect query_at_end(one_word, "สวัสดี\u{e51}\u{200b}@ad")?.text == "ad"
}

test "only an address's punctuation goes on with a word, and links aren't detected" {
  expect typed("thanks!@ada") is none
  expect typed(each("ada\u{ff3f}@bo", "col\u{b7}@bo")) == "bo"
  expect typed("wiki/Ada_(language)#History") == "History"
}

test "a slash opens in a link's scheme, unless it has to follow a space" {
  expect query_at_end([Trigger { character: '/' }], "see https://")?.start == 10
  expect query_at_end([Trigger { character: '/', boundary: :after_space }], "see https://") is none
}

test "a trigger in a word doesn't let the next one open" {
  expect typed(each("ada@@", "ada@#a")) is none
  expect query_at_end([Trigger { character: ':' }], "std::vec") is none
  expect typed("@@a") == "@a"
}

test "a word may start after punctuation, an emoji or any space" {
  before = each("(", "\"", "**", "hi,", "cc:", "hi—", "你好，", "hi😀", "❤\u{fe0f}", "😀\u{200b}")
  expect opens(:word_start, before)
  expect opens(:after_space, each("a\t", "a\u{a0}", "a\u{3000}", "a \u{200f}"))
}

test "each boundary rule allows one more place than the one before it" {
  places = ["", "a\n", "a ", "a(", "你好"]
  rule = each(0..5)
  place = each(0..5)
  expect opens(Boundary.all[rule], places[place]) == (place <= rule)
}

test "a script without spaces needs its own rule, which still ignores an email address" {
  before = each("你好", "ユーザー", "ｶｰﾄﾞ", "สวัสดี", "你好!")
  expect opens(:word_start_or_unspaced, before) and not opens(:word_start, before)
  expect not opens(:word_start_or_unspaced, "请写信给ada")
}

test "a query opens after a Khmer, Lao or Burmese word under that rule alone" {
  (word, start) = each(("សួស្តី", 18), ("ສະບາຍດີ", 21), ("မင်္ဂလာပါ", 27))
  trigger = Trigger { character: '@', boundary: :word_start_or_unspaced, max_words: 3 }
  expect query_at_end([trigger], "{word}@a")
    == Query { trigger: '@', text: "a", start, end: start + 2 }

  expect typed("{word}@a") is none
}

test "every letter of each script without spaces that the README names is taken for one" {
  // Japanese has letters that Unicode gives to no one script, which the extensions take in. Thai's
  // would take in ʼ, which is also a letter of Latin and Cyrillic words.
  property = each(
    "Script_Extensions=Han",
    "Script_Extensions=Hiragana",
    "Script_Extensions=Katakana",
    "Script=Thai",
    "Script=Lao",
    "Script=Khmer",
    "Script=Myanmar",
  )

  ranges = unicode.property_ranges(property) else panic("it's a script")
  for range in ranges.chunks(2) {
    for code in range[0]..=range[1] {
      character = Char.of(u32(code)) else panic("a script has only characters")
      if unicode.is_letter(character) { expect opens(:word_start_or_unspaced, "{character}") }
    }
  }
}

test "a name may have as many words as its trigger allows" {
  expect typed("@Ada ") == "Ada "
  expect typed("@Ada K. O'Neil-Byron") == "Ada K. O'Neil-Byron"
  expect typed("@Ada King Byron ") is none
  expect typed("#bug ") is none
}

test "a leading space, a double space, a line break or a closer ends the query" {
  expect typed(each("meet @ noon", "@Ada  ", "@Ada\n", "@Ada\rL", "@Ada\u{2028}L")) is none
  expect typed(each("#bug,", "#bug。a")) is none
  expect typed("@Byron, A") == "Byron, A"
}

test "only the last trigger at a boundary counts" {
  expect typed("@Ada @Bo") == "Bo"
  expect typed("@Ada #bug") == "bug"
  expect typed("@Ada #bug x") is none
  expect typed("@ada@example.com") == "ada@example.com"
}

expect typed("#\u{fe0f}\u{20e3}") is none
