// Undo and redo, as a program that imports the package sees them.
import mentions { BadRange, Draft, NoQuery, OnCut, Piece, Trigger }

const triggers: List<Trigger> = [Trigger { character: '@', max_words: 3 }]

fn loaded(pieces: List<Piece<Int>>, on_cut: OnCut = :remove) -> Draft<Int> {
  var draft = Draft<Int>.new(triggers, on_cut)
  draft.load(pieces)
  draft
}

fn type_keys(edit draft: Draft<Int>, keys: Str) {
  for key in keys.chars { draft.insert("{key}") }
}

// The message, with each reference in brackets and followed by its value.
fn shown(draft: Draft<Int>) -> Text {
  draft.pieces()
    .map(piece => match piece {
      :text(text) => text
      :reference(label, value) => "[{label}]{value}"
    })
    .join("")
}

fn undone(edit draft: Draft<Int>) -> Text {
  expect draft.can_undo() and draft.undo()
  shown(draft)
}

fn redone(edit draft: Draft<Int>) -> Text {
  expect draft.can_redo() and draft.redo()
  shown(draft)
}

fn expect_no_undo(edit draft: Draft<Int>) {
  before = copy draft
  expect not draft.can_undo() and not draft.undo() and draft == before
}

fn expect_no_redo(edit draft: Draft<Int>) {
  before = copy draft
  expect not draft.can_redo() and not draft.redo() and draft == before
}

test "undo gives back references and a selection, and a new step discards what could be redone" {
  var draft = loaded([:reference("@Al", 1), :text(" and "), :reference("@Bo", 2)])
  draft.select(9, 1)
  type_keys(edit draft, "x")
  expect shown(draft) == "x"
  expect undone(edit draft) == "[@Al]1 and [@Bo]2" and (draft.anchor, draft.caret) == (9, 1)
  draft.move_caret(4)
  expect redone(edit draft) == "x" and (draft.anchor, draft.caret) == (1, 1)
  draft.undo()
  type_keys(edit draft, "y")
  expect_no_redo(edit draft)
}

test "a label that's pasted over its reference is a step, and a refused edit discards nothing" {
  var draft = loaded([:reference("@Al", 1)])
  draft.select(0, 3)
  draft.insert("@Al")
  expect shown(draft) == "@Al"
  expect undone(edit draft) == "[@Al]1" and (draft.anchor, draft.caret) == (0, 3)
  expect draft.replace(0, 9, "") fails BadRange { start: 0, end: 9 }
  expect redone(edit draft) == "@Al" and draft.query()?.text == "Al"
}

test "accepting a label that's just what was typed is a step" {
  var draft = loaded([:text("@Al")])
  draft.accept("@Al", 1)
  expect undone(edit draft) == "@Al" and draft.query()?.text == "Al"
  expect redone(edit draft) == "[@Al]1"
}

test "a call that changes no text and no reference makes no step, and discards nothing" {
  var draft = loaded([:reference("@Al", 1), :text(" @b")])
  draft.insert("!!")
  draft.undo()
  draft.dismiss()
  expect draft.accept("@Bo", 2) fails NoQuery {}
  draft.insert("")
  draft.replace(1, 1, "")
  draft.replace(1, 6, "Al @b")
  draft.set_text("@Al @b", 2)
  draft.select(4, 6)
  draft.insert("@b")
  expect_no_undo(edit draft)
  expect redone(edit draft) == "[@Al]1 @b!!"
}

test "redo puts the caret where a change away from it left it" {
  var draft = loaded([:text("teh "), :reference("@Al", 1)])
  draft.set_text("there @Al", 9)
  expect undone(edit draft) == "teh [@Al]1" and draft.caret == 7
  expect redone(edit draft) == "there [@Al]1" and (draft.anchor, draft.caret) == (9, 9)
}

test "a draft keeps its latest 100 steps, unless it's given another number" {
  (made, kept) = each(
    (Draft<Int>.new(triggers), 100),
    (Draft<Int>.new(triggers, max_steps: 0), 0),
    (Draft<Int>.new(triggers, max_steps: 1), 1),
    (Draft<Int>.new(triggers, max_steps: Int.max_value()), 150),
  )

  var draft = copy made
  for _ in 0..150 { draft.insert("ab") }
  for _ in 0..kept { expect draft.undo() }
  expect_no_undo(edit draft)
  expect draft.text == "ab".repeat(150 - kept)
  for _ in 0..kept { expect draft.redo() }
  expect_no_redo(edit draft)
  expect draft.text == "ab".repeat(150)
}

test "loading forgets every step, unless it's refused" {
  var draft = loaded([])
  draft.insert("ab")
  draft.insert("cd")
  draft.undo()
  expect draft.load([:reference("", 1)]) fails mentions.EmptyLabel {}
  expect draft.can_undo() and draft.can_redo()
  draft.load(draft.pieces())
  expect_no_undo(edit draft)
  expect_no_redo(edit draft)
}

test "a dismissal moves with a trigger that the step left in place" {
  var draft = loaded([:text("@a")])
  draft.replace(0, 0, "Hi ")
  draft.move_caret(5)
  draft.dismiss()
  expect undone(edit draft) == "@a" and draft.caret == 2 and draft.query() is none
  expect redone(edit draft) == "Hi @a"
  draft.move_caret(5)
  expect draft.query() is none
}
