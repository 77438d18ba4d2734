// Why the boundary rules never open a query inside a word.

part of triggers

proof fn words_open_nothing(triggers: [Trigger], text: [u8], at: Int) {
  claim if opener_at(triggers, text, at) is not none { not is_inside_word(triggers, text, at) }

  prove every letter in 0..at {
    if char_at(text, letter) is some(character)
        and kind_of(character) is :letter | :unspaced_letter
        and (every between in letter + 1..at { is_part_of_word(text, between, character) }) {
      kind_before_joiners(text, at) == kind_at(text, letter)
        and kind_before(text, at) is some(:letter) | some(:unspaced_letter) | some(:joiner)
    }
  } by {
    if char_at(text, letter) is some(character) { word_reaches(text, letter, character, at) }
  }

  prove every letter in 0..at {
    if char_at(text, letter) is some(character)
        and (unicode.is_letter(character) or unicode.is_digit(character)) {
      kind_of(character) is :letter | :unspaced_letter
    }
  } by {
    if char_at(text, letter) is some(character) { tables_agree(character) }
  }
}

proof fn word_reaches(text: [u8], letter: Int, first: Char, at: Int) {
  require 0 <= letter < at, char_at(text, letter) == first
  require kind_of(first) is :letter | :unspaced_letter
  require every between in letter + 1..at { is_part_of_word(text, between, first) }
  decreases at
  claim kind_before_joiners(text, at) == kind_at(text, letter)
  claim kind_before(text, at) is some(:letter) | some(:unspaced_letter) | some(:joiner)

  if letter + 1 < at {
    word_reaches(text, letter, first, at - 1)
    if char_at(text, at - 1) is some(character) { tables_agree(character) }
  }
}

proof fn tables_agree(character: Char) {
  claim if unicode.is_letter(character) or unicode.is_digit(character) {
    kind_of(character) is :letter | :unspaced_letter
  }

  claim if is_accent(character) { kind_of(character) is :attached | :joiner }
  claim if is_invisible(character) {
    kind_of(character) is :attached | :joiner | :zero_width_space
  }
}
