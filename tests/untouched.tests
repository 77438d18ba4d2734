// What a user didn't touch stays as it was, however their box reports an edit. These tests know
// what the user did, and share no rule with the package about how to tell.
import mentions { Draft, OnCut, Piece, Trigger }
import ./helpers { open_starts }

// Text that has no trigger, in characters of each size.
table Plain | character: Char {
  letter    | 'a'
  accent    | 'é'
  space     | ' '
  quote     | '“'
  emoji     | '😀'
}

fn text_of(keys: [Plain]) -> Text {
  Text.from_chars(keys.first_items(3).map(key => key.character))
}

// The text before a query, as it was typed and as the keyboard corrects it.
data Correction { typed: List<Plain>, corrected: List<Plain> }

test "a dismissal lasts through any correction that comes with the next key" (
  earlier: List<Correction>,
  last: Correction,
  is_reported_as_text: Bool,
) {
  var draft = Draft<Int>.new([Trigger { character: '@' }]), text = ""
  for each in earlier.first_items(3) + [last] {
    draft.insert("{text_of(each.typed)} @a")
    text.add("{text_of(each.corrected)} @a")
  }

  draft.dismiss()
  (typed, trigger) = (draft.text.size, text.size - 2)
  text.add(each("a", "é", " ", "@"))
  if is_reported_as_text { draft.set_text(text, text.size) } else { draft.replace(0, typed, text) }
  expect draft.text == text and not open_starts(draft).has(trigger)
}

type Role = plain | reference | dismissed

// Words often start and end alike, but each has its own digit, so only one edit explains a change.
data Word { role: Role, head: List<Plain>, tail: List<Plain> }

fn Word.text(self, digit: Int) -> Text { "@{text_of(@head)}{digit}{text_of(@tail)}" }

fn Word.type_in(self, edit draft: Draft<Int>, digit: Int) {
  draft.insert("@")
  if @role is :dismissed { draft.dismiss() }
  if @role is :reference {
    draft.accept(@text(digit), digit)
  } else {
    draft.insert(@text(digit)[1..])
  }

  draft.insert(" ")
}

// Types the words and then "end". Also returns where each of them starts.
fn draft_of(words: [Word], on_cut: OnCut, max_steps: Size = 100) -> (Draft<Int>, List<Int>) {
  var draft = Draft<Int>.new([Trigger { character: '@' }], on_cut, max_steps)
  var edges: List<Int> = [0]
  for digit, word in words.first_items(9) {
    word.type_in(edit draft, digit)
    edges.push(draft.caret)
  }

  draft.insert("end")
  (draft, edges)
}

test "a word that's added or deleted away from the caret changes no other" (
  on_cut: OnCut,
  words: List<Word>,
  pick: u8,
  added: Word?,
) {
  // The two ways leave the caret in different places, so their steps would differ.
  var (draft, edges) = draft_of(words, on_cut, max_steps: 0)
  index = Int(pick) % edges.size
  var expected = copy draft
  if added is some(word) {
    expected.replace(edges[index], edges[index], "{word.text(9)} ")
  } else if index > 0 {
    expected.replace(edges[index - 1], edges[index], "")
  }

  expected.move_caret(each(0, expected.text.size))
  draft.set_text(expected.text, expected.caret)
  expect draft == expected
}

// The positions between characters, from `start` to `end`.
fn positions(draft: Draft<Int>, start: Int, end: Int) -> List<Int> {
  List.filled_by(end - start + 1, at => start + at).filter(at => draft.text.is_boundary(at))
}

fn is_inside_reference(draft: Draft<Int>, at: Int) -> Bool {
  draft.references.any(each => each.start < at < each.end())
}

test "a word that's added or deleted in a longer rewrite changes no other" (
  on_cut: OnCut,
  words: List<Word>,
  pick: u8,
  added: Word?,
) {
  (before, edges) = draft_of(words.first_items(4), on_cut)
  index = Int(pick) % edges.size
  (from, to, word) = match added {
    some(new) => (edges[index], edges[index], "{new.text(9)} ")
    none => (edges[max(index - 1, 0)], edges[index], "")
  }

  var expected = copy before
  expected.replace(from, to, word)
  for start in positions(before, 0, from) {
    for end in positions(before, to, before.text.size) {
      written = "{before.text[start..from]}{word}{before.text[to..end]}"

      var draft = copy before
      draft.replace(start, end, written)

      // A range that only shrinks at its end is just how a backspace is reported.
      is_shrunk = written.size < end - start and before.text[start..end].starts_with(written)
      var deleted = copy before
      if is_shrunk { deleted.replace(start + written.size, end, "") }
      if is_shrunk and is_inside_reference(before, start) {
        expect draft == deleted
      } else if is_shrunk and not is_inside_reference(before, start + written.size) {
        expect draft.pieces() == deleted.pieces() and draft.caret == deleted.caret
      } else {
        expect draft.pieces() == expected.pieces() and draft.caret == start + written.size
      }
    }
  }
}

test "a key does the same however much the keyboard writes back with it" (
  on_cut: OnCut,
  words: List<Word>,
  key: Plain,
) {
  // At the caret it makes the same step too. Elsewhere, its step has the range as given.
  is_at_caret = each(true, false)
  var (before, _) = draft_of(words.first_items(3), on_cut, if is_at_caret { 100 } else { 0 })
  for caret in positions(before, 0, before.text.size) {
    if is_inside_reference(before, caret) { continue }
    if is_at_caret { before.move_caret(caret) }
    var typed = copy before
    typed.replace(caret, caret, "{key.character}")
    for start in positions(before, 0, caret) {
      var draft = copy before
      draft.replace(start, caret, "{before.text[start..caret]}{key.character}")
      expect draft == typed
    }
  }
}

test "a backspace does the same however much the keyboard writes back from inside a label" (
  on_cut: OnCut,
  words: List<Word>,
) {
  (before, _) = draft_of(words.first_items(3), on_cut)
  places = positions(before, 0, before.text.size)
  for index in 1..places.size {
    (last, caret) = (places[index - 1], places[index])
    var deleted = copy before
    deleted.replace(last, caret, "")
    for start in places[..index].filter(at => is_inside_reference(before, at)) {
      var draft = copy before
      draft.replace(start, caret, before.text[start..last])
      expect draft == deleted
    }
  }
}

// With so few characters and no digits, words and labels often read the same as their neighbors.
data Twin { is_reference: Bool, is_long: Bool, key: Plain }

fn draft_of_twins(twins: [Twin], on_cut: OnCut, room: u8?) -> Draft<Int> {
  var pieces = List<Piece<Int>>(), size = 0
  for id, twin in twins.first_items(4) {
    text = "{twin.key.character}".repeat(if twin.is_long { 2 } else { 1 })
    pieces.push(if twin.is_reference { :reference(text, id) } else { :text(text) })
    size += text.size
  }

  max_bytes = room.map(pick => size + Int(pick % 8))
  var draft = Draft<Int>.new([Trigger { character: '@' }], on_cut, max_bytes: max_bytes)
  draft.load(pieces)
  draft
}

test "typing or deleting at the caret does the same however much is written back with it" (
  on_cut: OnCut,
  twins: List<Twin>,
  room: u8?,
  keys: List<Plain>,
) {
  before = draft_of_twins(twins, on_cut, room)
  caret = before.caret
  for from in positions(before, 0, caret) {
    if is_inside_reference(before, from) { continue }
    typed = if from == caret { text_of(keys) } else { "" }
    var expected = copy before
    expected.replace(from, caret, typed)
    for start in positions(before, 0, from) {
      var draft = copy before
      draft.replace(start, caret, "{before.text[start..from]}{typed}")
      expect draft.pieces() == expected.pieces() and draft.caret == expected.caret
    }
  }
}

fn is_subsequence(part: Str, whole: Str) -> Bool {
  var rest = whole
  for character in part.chars { rest = rest.cut_text("{character}").1 else return false }
  true
}

test "an edit that doesn't fit deletes nothing that I didn't select" (
  twins: List<Twin>,
  room: u8,
  picks: [u8; 3],
  keys: List<Plain>,
  is_reported_as_text: Bool,
) {
  before = draft_of_twins(twins, :to_text, room)
  places = positions(before, 0, before.text.size)
  range = picks[..2].map(pick => places[Int(pick) % places.size]).sorted()
  (start, end, written) = (range[0], range[1], text_of(keys))
  text = "{before.text[..start]}{written}{before.text[end..]}"

  var draft = copy before
  if is_reported_as_text {
    draft.set_text(text, text.first_bytes(picks[2]).size)
  } else {
    draft.replace(start, end, written)
  }

  expect draft.text == text or is_subsequence(before.text, draft.text)
}
