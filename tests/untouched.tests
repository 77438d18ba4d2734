// What a user didn't touch stays as it was, however their box reports an edit. These tests know
// what the user did, and share no rule with the package about how to tell.
import mentions { Draft, OnCut, Trigger }

// Text that has no trigger, in characters of each size.
table Plain | character: Char {
  letter    | 'a'
  accent    | 'é'
  space     | ' '
  quote     | '“'
  emoji     | '😀'
}

fn text_of(keys: [Plain]) -> Text {
  Text.from_chars(keys.first_items(3).map(key => key.character))
}

fn is_open_at(draft: Draft<Int>, start: Int) -> Bool {
  var moved = copy draft
  moved.move_caret(start + 1)
  moved.query()?.start == start
}

// The text before a query, as it was typed and as the keyboard corrects it.
data Correction { typed: List<Plain>, corrected: List<Plain> }

test "a dismissal lasts through any correction that comes with the next key" (
  earlier: List<Correction>,
  last: Correction,
  is_reported_as_text: Bool,
) {
  var draft = Draft<Int>.new([Trigger { character: '@' }]), text = ""
  for each in earlier.first_items(3) + [last] {
    draft.insert("{text_of(each.typed)} @a")
    text.add("{text_of(each.corrected)} @a")
  }

  draft.dismiss()
  (typed, trigger) = (draft.text.size, text.size - 2)
  text.add(each("a", "é", " ", "@"))
  if is_reported_as_text { draft.set_text(text, text.size) } else { draft.replace(0, typed, text) }
  expect draft.text == text and not is_open_at(draft, trigger)
}

type Role = plain | reference | dismissed

// Words often start and end alike, but each has its own digit, so only one edit explains a change.
data Word { role: Role, head: List<Plain>, tail: List<Plain> }

fn Word.text(self, digit: Int) -> Text { "@{text_of(@head)}{digit}{text_of(@tail)}" }

fn Word.type_in(self, edit draft: Draft<Int>, digit: Int) {
  draft.insert("@")
  if @role is :dismissed { draft.dismiss() }
  if @role is :reference {
    draft.accept(@text(digit), digit)
  } else {
    draft.insert(@text(digit)[1..])
  }

  draft.insert(" ")
}

test "a word that's added or deleted away from the caret changes no other" (
  on_cut: OnCut,
  words: List<Word>,
  pick: u8,
  added: Word?,
) {
  var draft = Draft<Int>.new([Trigger { character: '@' }], on_cut), edges: List<Int> = [0]
  for digit, word in words.first_items(9) {
    word.type_in(edit draft, digit)
    edges.push(draft.caret)
  }

  draft.insert("end")
  index = Int(pick) % edges.size
  var expected = copy draft
  if added is some(word) {
    expected.replace(edges[index], edges[index], "{word.text(9)} ")
  } else if index > 0 {
    expected.replace(edges[index - 1], edges[index], "")
  }

  expected.move_caret(each(0, expected.text.size))
  draft.set_text(expected.text, expected.caret)
  expect draft == expected
}
