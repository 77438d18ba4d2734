// The length limit, as a program that imports the package sees it.
import mentions { ByteCount, Draft, OnCut, Piece, Trigger }

const triggers: List<Trigger> = [Trigger { character: '@', max_words: 3 }]

fn limited(
  max_bytes: ByteCount,
  pieces: List<Piece<Int>> = [],
  on_cut: OnCut = :remove,
) -> Draft<Int> {
  var draft = Draft<Int>.new(triggers, on_cut, max_bytes: max_bytes)
  draft.load(pieces)
  draft
}

fn type_keys(edit draft: Draft<Int>, keys: Str) {
  for key in keys.chars { draft.insert("{key}") }
}

// The message, with each reference in brackets and followed by its value.
fn shown(draft: Draft<Int>) -> Text {
  draft.pieces()
    .map(piece => match piece {
      :text(text) => text
      :reference(label, value) => "[{label}]{value}"
    })
    .join("")
}

test "typing stops at the limit, and a key that finds no room discards nothing" {
  var draft = limited(8)
  type_keys(edit draft, "Hi there!")
  expect draft.text == "Hi there" and draft.caret == 8 and draft.bytes_left() == 0
  draft.replace(7, 8, "")
  draft.undo()
  type_keys(edit draft, "!")
  expect draft.text == "Hi there"
  expect draft.redo() and draft.text == "Hi ther" and draft.bytes_left() == 1
}

test "a paste is cut short, and its step has what went in" {
  var draft = limited(10, [:text("ab yz")])
  draft.move_caret(3)
  draft.insert("cdefghij")
  expect draft.text == "ab cdefgyz" and draft.caret == 8
  expect draft.undo() and draft.text == "ab yz" and draft.caret == 3
  expect draft.redo() and draft.text == "ab cdefgyz" and draft.caret == 8
}

test "only whole characters go in" {
  var draft = limited(6)
  draft.insert("a你好b")
  expect draft.text == "a你" and draft.caret == 4 and draft.bytes_left() == 2
  before = copy draft
  draft.insert("好")
  expect draft == before
  draft.insert("\u{e9}")
  expect draft.text == "a你\u{e9}" and draft.bytes_left() == 0
}

test "a selection makes room for what's pasted over it" {
  var draft = limited(13, [:reference("@Al", 1), :text(" hello you")])
  draft.select(4, 9)
  draft.insert("goodbye")
  expect shown(draft) == "[@Al]1 goodb you" and draft.caret == 9
}

test "a selection goes even if nothing fits in its place" {
  var draft = limited(3, [:text("abc")])
  draft.select(1, 2)
  draft.insert("好")
  expect draft.text == "ac" and (draft.anchor, draft.caret) == (1, 1)
}

test "a paste that's cut short can leave a query open" {
  var draft = limited(10)
  type_keys(edit draft, "Hi @a")
  draft.accept("@Ada", 7)
  expect draft.bytes_left() == 3
  draft.insert(" @bob")
  expect shown(draft) == "Hi [@Ada]7 @b" and draft.query()?.text == "b"
}

test "a limit of 0 lets nothing in" {
  var draft = limited(0)
  type_keys(edit draft, "@a")
  expect draft.text == "" and draft.query() is none and draft.bytes_left() == 0
  expect not draft.can_undo()
}

test "a draft with no limit says so, and takes a paste of 1 MB whole" {
  var draft = Draft<Int>.new(triggers)
  draft.insert("a".repeat(1 << 20))
  expect draft.text.size == 1 << 20 and draft.bytes_left() is none
}

test "a reference that goes whole makes room for what cuts it" {
  var draft = limited(6, [:reference("@Ada", 1), :text(" x")])
  draft.move_caret(2)
  draft.insert("hello")
  expect shown(draft) == "hell x" and draft.caret == 4
}

test "a key that finds no room doesn't cut the reference that it's in" {
  var draft = limited(3, [:reference("@Al", 1)], each(OnCut.all))
  draft.move_caret(2)
  before = copy draft
  draft.insert("😀")
  expect draft == before
}

test "a paste that's cut to one character is a key, and one that finds no room ends no row" {
  var draft = limited(3)
  type_keys(edit draft, "a好😀b")
  draft.insert("cde")
  expect draft.text == "abc" and draft.undo() and draft.text == ""
}
