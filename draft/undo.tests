// Undo and redo.
import ../tests/helpers { bo, loaded, open_starts, shown, triggers, type_keys }

fn backspace(edit draft: Draft<Int>, times: Int = 1) {
  for _ in 0..times {
    last = draft.text[..draft.caret].chars.last() else panic("there's nothing to delete")
    draft.replace(draft.caret - last.utf8_size(), draft.caret, "")
  }
}

fn undone(edit draft: Draft<Int>) -> Text {
  expect draft.can_undo() and draft.undo()
  shown(draft)
}

fn redone(edit draft: Draft<Int>) -> Text {
  expect draft.can_redo() and draft.redo()
  shown(draft)
}

fn expect_no_undo(edit draft: Draft<Int>) {
  before = copy draft
  expect not draft.can_undo() and not draft.undo() and draft == before
}

fn expect_no_redo(edit draft: Draft<Int>) {
  before = copy draft
  expect not draft.can_redo() and not draft.redo() and draft == before
}

test "undo gives back references and a selection, and a new step discards what could be redone" {
  var draft = loaded([:reference("@Al", 1), :text(" and "), :reference("@Bo", 2)])
  draft.select(9, 1)
  type_keys(edit draft, "x")
  expect shown(draft) == "x"
  expect undone(edit draft) == "[@Al]1 and [@Bo]2" and (draft.anchor, draft.caret) == (9, 1)
  draft.move_caret(4)
  expect redone(edit draft) == "x" and (draft.anchor, draft.caret) == (1, 1)
  draft.undo()
  type_keys(edit draft, "y")
  expect_no_redo(edit draft)
}

test "a label that's pasted over its reference is a step, and a refused edit discards nothing" {
  var draft = loaded([:reference("@Al", 1)])
  draft.select(0, 3)
  draft.insert("@Al")
  expect shown(draft) == "@Al"
  expect undone(edit draft) == "[@Al]1" and (draft.anchor, draft.caret) == (0, 3)
  expect draft.replace(0, 9, "") fails BadRange { start: 0, end: 9 }
  expect redone(edit draft) == "@Al" and draft.query()?.text == "Al"
}

test "accepting a label that's just what was typed is a step" {
  var draft = loaded([:text("@Al")])
  draft.accept("@Al", 1)
  expect undone(edit draft) == "@Al" and draft.query()?.text == "Al"
  expect redone(edit draft) == "[@Al]1"
}

test "a call that changes no text and no reference makes no step, and discards nothing" {
  var draft = loaded([:reference("@Al", 1), :text(" @b")])
  draft.insert("!!")
  draft.undo()
  draft.dismiss()
  expect draft.accept("@Bo", 2) fails NoQuery {}
  draft.insert("")
  draft.replace(1, 1, "")
  draft.replace(1, 6, "Al @b")
  draft.set_text("@Al @b", 2)
  draft.select(4, 6)
  draft.insert("@b")
  expect_no_undo(edit draft)
  expect redone(edit draft) == "[@Al]1 @b!!"
}

test "redo puts the caret where a change away from it left it" {
  var draft = loaded([:text("teh "), :reference("@Al", 1)])
  draft.set_text("there @Al", 9)
  expect undone(edit draft) == "teh [@Al]1" and draft.caret == 7
  expect redone(edit draft) == "there [@Al]1" and (draft.anchor, draft.caret) == (9, 9)
}

test "a draft keeps its latest 100 steps, unless it's given another number" {
  (made, kept) = each(
    (Draft<Int>.new(triggers), 100),
    (Draft<Int>.new(triggers, max_steps: 0), 0),
    (Draft<Int>.new(triggers, max_steps: 1), 1),
    (Draft<Int>.new(triggers, max_steps: Int.max_value()), 150),
  )

  var draft = copy made
  for _ in 0..150 { draft.insert("ab") }
  for _ in 0..kept { expect draft.undo() }
  expect_no_undo(edit draft)
  expect draft.text == "ab".repeat(150 - kept)
  for _ in 0..kept { expect draft.redo() }
  expect_no_redo(edit draft)
  expect draft.text == "ab".repeat(150)
}

test "a small step holds little of a long message, however it's reported" {
  var draft = loaded(List.filled_by(2000, at => if at % 2 == 0 { bo } else { :text(" hi ") }))
  (size, text) = (draft.text.size, copy draft.text)
  match each(0..5) {
    0 => draft.replace(0, size, "{text}!")
    1 => draft.replace(0, size, "Oh {text}")
    2 => draft.replace(1, size, "Al{text[3..]}")
    3 => draft.set_text(text[7..], size - 7)
    else => draft.set_text(text[..size - 1], size - 1)
  }

  expect draft.history.past.size == 1 and draft.undo() and draft.text == text
  ahead = draft.history.future[0].patch
  expect draft.redo()
  behind = draft.history.past[0].patch
  expect ahead.text.size + behind.text.size <= 7
  expect ahead.references.size + behind.references.size <= 1
}

test "loading forgets every step, unless it's refused" {
  var draft = loaded([])
  draft.insert("ab")
  draft.insert("cd")
  draft.undo()
  expect draft.load([:reference("", 1)]) fails EmptyLabel {}
  expect draft.can_undo() and draft.can_redo()
  draft.load(draft.pieces())
  expect_no_undo(edit draft)
  expect_no_redo(edit draft)
}

test "a dismissal moves with a trigger that the step left in place" {
  var draft = loaded([:text("@a")])
  draft.replace(0, 0, "Hi ")
  draft.move_caret(5)
  draft.dismiss()
  expect undone(edit draft) == "@a" and draft.caret == 2 and draft.query() is none
  expect redone(edit draft) == "Hi @a"
  draft.move_caret(5)
  expect draft.query() is none
}

test "a dismissal under a reference that undo brings back returns with redo, and no other edit" {
  var draft = loaded([:reference("@Ada", 1)], :to_text)
  backspace(edit draft)
  expect shown(draft) == "@Ad" and draft.query()?.text == "Ad"
  draft.dismiss()
  expect undone(edit draft) == "[@Ada]1"
  expect redone(edit draft) == "@Ad" and draft.query() is none
  draft.undo()
  backspace(edit draft)
  expect draft.query()?.text == "Ad"
}

test "a deleted trigger comes back dismissed only if it was" {
  var draft = loaded([:text("@a @b")])
  draft.dismiss()
  draft.replace(0, 5, "")
  draft.insert("@c @d")
  expect open_starts(draft) == [0, 3]
  draft.undo()
  expect undone(edit draft) == "@a @b" and open_starts(draft) == [0]
  draft.redo()
  expect redone(edit draft) == "@c @d" and open_starts(draft) == [0, 3]
}

test "a query that's dismissed after its acceptance was undone stays so, though it's redone" {
  var draft = loaded([:text("@a")])
  draft.accept("@Al", 1)
  draft.undo()
  draft.dismiss()
  expect redone(edit draft) == "[@Al]1"
  expect undone(edit draft) == "@a" and draft.query() is none
}

test "a trigger that a step wrote back stays dismissed, whenever it was dismissed" {
  (typed, corrected) = each(("im @ad", "I'm @ada"), ("cc:@ad", "Cc:@ada"), ("@", "(@)"))
  moment = each(0..3)
  var draft = loaded([:text(typed)])
  if moment == 0 { draft.dismiss() }
  if each(true, false) {
    draft.replace(0, typed.size, corrected)
  } else {
    draft.set_text(corrected, corrected.size)
  }

  if moment == 1 { draft.dismiss() }
  expect undone(edit draft) == typed and (draft.query() is none) == (moment < 2)
  draft.dismiss()
  expect redone(edit draft) == corrected and draft.query() is none
  expect undone(edit draft) == typed and draft.query() is none
}

test "dismissing a trigger that was typed over another doesn't dismiss that one" {
  var draft = loaded([:text("Hi @ad")])
  if each(true, false) {
    draft.select(3, 6)
    draft.insert("@bo")
  } else {
    draft.replace(0, 6, "@")
  }

  draft.dismiss()
  expect undone(edit draft) == "Hi @ad" and open_starts(draft) == [3]
  draft.redo()
  expect open_starts(draft).is_empty()
}

test "a dismissal that a correction makes two of doesn't spread" {
  var draft = loaded([:text("@a @b @c")])
  draft.dismiss()
  draft.replace(0, 8, "Oh @a @b @c")
  for _ in 0..3 {
    expect open_starts(draft) == [3]
    expect undone(edit draft) == "@a @b @c" and open_starts(draft) == [0, 3]
    draft.redo()
  }
}

test "undo doesn't dismiss a trigger that was written back, and then typed again" {
  var draft = loaded([:text("im @ad")])
  draft.dismiss()
  draft.replace(0, 6, "I'm @ada")
  draft.select(4, 5)
  draft.insert("@")
  expect undone(edit draft) == "im @ad" and draft.query()?.text == "ad"
}

test "a dismissed trigger whose place a kept reference took comes back dismissed" {
  var draft = loaded([:text("@a "), :reference("@Bo", 2)])
  draft.move_caret(2)
  draft.dismiss()
  draft.replace(0, 6, "@Bo")
  expect undone(edit draft) == "@a [@Bo]2" and draft.caret == 2 and draft.query() is none
}

// What each undo gives in turn, until there's none.
fn every_undo(edit draft: Draft<Int>) -> List<Text> {
  var messages = List<Text>()
  while draft.undo() { messages.push(shown(draft)) }
  messages
}

test "typing comes back a word at a time, and an acceptance by itself" {
  var draft = loaded([])
  type_keys(edit draft, "Hi @ada l")
  draft.accept("@Ada Lovelace", 7)
  type_keys(edit draft, ", ok")
  expect undone(edit draft) == "Hi [@Ada Lovelace]7, "
  expect undone(edit draft) == "Hi [@Ada Lovelace]7"
  expect undone(edit draft) == "Hi @ada l" and draft.query()?.text == "ada l"
  expect every_undo(edit draft) == ["Hi @ada ", "Hi ", ""]
  expect_no_undo(edit draft)
  for _ in 0..6 { expect draft.redo() }
  expect shown(draft) == "Hi [@Ada Lovelace]7, ok" and draft.caret == 20
}

test "backspaces in a row make one step, but one that removes a reference is by itself" {
  var draft = loaded([:text("Hi "), :reference("@Ada Lovelace", 7), :text(" ok")])
  expect_no_undo(edit draft)
  backspace(edit draft, 5)
  expect shown(draft) == "Hi"
  expect undone(edit draft) == "Hi "
  expect undone(edit draft) == "Hi [@Ada Lovelace]7" and draft.caret == 16
  expect undone(edit draft) == "Hi [@Ada Lovelace]7 ok" and draft.caret == 19
}

test "each key that deletes forward is a step by itself" {
  var draft = loaded([:text("ab"), :reference("@Al", 1), :text("c")])
  draft.move_caret(0)
  for _ in 0..3 { draft.replace(0, 1, "") }
  expect shown(draft) == "c"
  for expected in ["[@Al]1c", "b[@Al]1c", "ab[@Al]1c"] {
    expect undone(edit draft) == expected and draft.caret == 0
  }
}

test "keys make one step however they're reported" {
  var draft = loaded([:reference("@Ann", 7)])
  draft.replace(1, 4, "Anna")
  draft.replace(1, 5, "Annas")
  draft.set_text("@Annas!", 7)
  draft.move_caret(7)
  type_keys(edit draft, "!")
  expect undone(edit draft) == "[@Ann]7" and draft.caret == 4
  expect_no_undo(edit draft)
}

test "a key or a backspace that repeats a letter stays in its row" {
  var draft = loaded([:text("é")])
  draft.replace(0, 2, "éé")
  draft.replace(0, 4, "ééé")
  draft.replace(0, 6, "éé")
  draft.set_text("é", 2)
  draft.replace(0, 2, "")
  expect every_undo(edit draft) == ["ééé", "é"]
}

test "a dismissal that's made after a step lasts through undo and redo" {
  var draft = loaded([])
  type_keys(edit draft, "@a")
  draft.insert("da")
  draft.dismiss()
  expect undone(edit draft) == "@a" and draft.query() is none
  expect undone(edit draft) == "" and draft.query() is none
  expect redone(edit draft) == "@a" and draft.query() is none
  expect redone(edit draft) == "@ada" and draft.query() is none
  for _ in 0..4 {
    backspace(edit draft)
    expect draft.query() is none
  }

  expect undone(edit draft) == "@ada" and draft.query() is none
}

test "a row counts as one of the steps that a draft keeps" {
  var two = Draft<Int>.new(triggers, max_steps: 2), off = Draft<Int>.new(triggers, max_steps: 0)
  type_keys(edit two, "a b c")
  expect every_undo(edit two) == ["a b ", "a "]
  type_keys(edit off, "a b c")
  expect_no_undo(edit off)
}

test "any whitespace goes with the word before it" {
  var draft = loaded([])
  type_keys(edit draft, " a \n😀\u{a0}e\u{301}\u{3000}z")
  expect every_undo(edit draft)
    == [" a \n😀\u{a0}e\u{301}\u{3000}", " a \n😀\u{a0}", " a \n", " ", ""]
}

test "a row ends when the caller says so, the caret moves, or a step is undone and redone" {
  var draft = loaded([])
  type_keys(edit draft, "ab")
  match each(0..6) {
    0 => draft.end_step()
    1 => draft.move_caret(1)
    2 => draft.select(0, 2)
    3 => draft.replace(1, 1, "")
    4 => draft.set_text("ab", 0)
    else => expect draft.undo() and draft.redo()
  }

  draft.move_caret(2)
  type_keys(edit draft, "c")
  expect every_undo(edit draft) == ["ab", ""]
}

test "a row goes on through calls that leave the caret where it is" {
  var draft = loaded([])
  type_keys(edit draft, "@a")
  draft.dismiss()
  draft.select(2, 2)
  draft.insert("")
  draft.replace(0, 2, "@a")
  draft.set_text("@a", 2)
  expect draft.move_caret(3) fails BadRange { .. }
  expect not draft.redo()
  type_keys(edit draft, "b")
  expect every_undo(edit draft) == [""]
}

test "an edit that's only like a key is a step by itself" {
  var draft = loaded([:text("!")])
  draft.move_caret(0)
  type_keys(edit draft, "@a")
  match each(0..7) {
    0 => draft.insert("e\u{301}")
    1 => draft.replace(0, 2, "@Ab")
    2 => draft.replace(1, 1, "b")
    3 => draft.replace(2, 3, "")
    4 => draft.replace(0, 3, "@ab!")
    5 => draft.set_text("@ab!", 0)
    else => draft.accept("@ab", 1)
  }

  edited = shown(draft)
  type_keys(edit draft, "c")
  expect every_undo(edit draft) == [edited, "@a!", "!"]
}

test "a key that cuts a reference is a step by itself" {
  var draft = loaded([:reference("@Al", 1)], each(OnCut.all))
  draft.move_caret(2)
  type_keys(edit draft, "x")
  cut = shown(draft)
  type_keys(edit draft, "yz")
  expect every_undo(edit draft) == [cut, "[@Al]1"]
}

test "a key that's read as coming before a reference is a step by itself" {
  var draft = loaded([:reference("😀😀", 1)])
  draft.move_caret(4)
  draft.replace(0, 4, "😀😀")
  draft.replace(4, 8, "😀😀")
  expect shown(draft) == "😀😀[😀😀]1"
  expect every_undo(edit draft) == ["😀[😀😀]1", "[😀😀]1"]
}
