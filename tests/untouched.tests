// What a user didn't touch stays as it was, however their box reports an edit. These tests know
// what the user did, and share no rule with the package about how to tell.
import mentions { Draft, OnCut, Trigger }

// Text that has no trigger, in characters of each size.
table Plain | character: Char {
  letter    | 'a'
  accent    | 'é'
  space     | ' '
  quote     | '“'
  emoji     | '😀'
}

fn text_of(keys: [Plain]) -> Text {
  Text.from_chars(keys.first_items(3).map(key => key.character))
}

fn is_open_at(draft: Draft<Int>, start: Int) -> Bool {
  var moved = copy draft
  moved.move_caret(start + 1)
  moved.query()?.start == start
}

// The text before a query, as it was typed and as the keyboard corrects it.
data Correction { typed: List<Plain>, corrected: List<Plain> }

test "a dismissal lasts through any correction that comes with the next key" (
  earlier: List<Correction>,
  last: Correction,
  is_reported_as_text: Bool,
) {
  var draft = Draft<Int>.new([Trigger { character: '@' }]), text = ""
  for each in earlier.first_items(3) + [last] {
    draft.insert("{text_of(each.typed)} @a")
    text.add("{text_of(each.corrected)} @a")
  }

  draft.dismiss()
  (typed, trigger) = (draft.text.size, text.size - 2)
  text.add(each("a", "é", " ", "@"))
  if is_reported_as_text { draft.set_text(text, text.size) } else { draft.replace(0, typed, text) }
  expect draft.text == text and not is_open_at(draft, trigger)
}
