// What an edit does to the text and the references.
import ../tests/helpers { ada, bo, draft_of, greeting, loaded }

// Edits that are reported by their own range.

test "an edit beside a reference leaves it whole" {
  var draft = greeting(each(OnCut.all))
  draft.replace(16, 18, "'s ")
  draft.replace(3, 3, "dear ")
  draft.replace(0, 3, "")
  expect draft.pieces() == [:text("dear "), ada, :text("'s "), bo, :text("!")]
}

test "an edit that changes nothing cuts nothing" {
  var draft = greeting(each(OnCut.all))
  draft.replace(5, 5, "")
  expect draft.pieces() == greeting().pieces() and draft.caret == 5
}

test "a cut reference can turn into plain text, and its query opens again" {
  var draft = greeting(:to_text)
  draft.replace(15, 16, "")
  expect draft.pieces() == [:text("Hi @Ada Lovelac, "), bo, :text("!")]
  expect draft.query()?.text == "Ada Lovelac"
}

test "text that replaces a selected reference is plain, even if it's the same" {
  var draft = greeting(each(OnCut.all))
  draft.select(18, 21)
  draft.replace(18, 21, "@Bo")
  expect draft.pieces() == [:text("Hi "), ada, :text(", @Bo!")]
}

test "deleting any part of a reference removes it whole" {
  var draft = greeting()
  at = each(3..16)
  draft.replace(at, at + 1, "")
  expect draft.pieces() == [:text("Hi , "), bo, :text("!")] and draft.caret == 3
}

test "typing inside a reference cuts it" {
  (on_cut, text, caret) =
    each((OnCut.remove, "Hi @Ada Lovelace, x!", 19), (OnCut.to_text, "Hi @Ada Lovelace, @Bxo!", 21))

  var draft = greeting(on_cut)
  draft.move_caret(20)
  draft.insert("x")
  expect draft.text == text and draft.caret == caret
  expect draft.references.map(reference => reference.value) == [1]
}

test "one edit can cut two references" {
  (on_cut, text) = each((OnCut.remove, "Hi -!"), (OnCut.to_text, "Hi @Ada-o!"))
  var draft = greeting(on_cut)
  draft.replace(7, 20, "-")
  expect draft.pieces() == [:text(text)]
}

test "a mention that's cut and pasted is plain text" {
  var draft = loaded([bo, :text(" hi ")])
  draft.replace(0, 3, "")
  draft.move_caret(4)
  draft.insert("@Bo")
  expect draft.pieces() == [:text(" hi @Bo")]
}

test "letters that are typed straight after a reference leave it a reference" {
  var draft = loaded([:reference("@Al", 1)])
  for key in ["i", "c", "e"] { draft.insert(key) }
  expect draft.pieces() == [:reference("@Al", 1), :text("ice")]
}

// Edits that are reported by the box's whole contents.

test "a new text is read as the key that made it" {
  var draft = greeting()
  draft.set_text("Hi @Ada Lovelace, @Bo! #é", 26)
  expect draft.query()?.text == "é"
  draft.move_caret(16)
  draft.set_text("Hi @Ada Lovelac, @Bo! #é", 15)
  expect draft.pieces() == [:text("Hi , "), bo, :text("! #é")] and draft.caret == 3
}

test "the caret says which of two namesakes was deleted" {
  var draft = draft_of("")
  for id in [1, 2] {
    draft.insert("@")
    draft.accept("@Al", id)
    draft.insert(" ")
  }

  (caret, survivor) = each((0, 2), (4, 1))
  draft.set_text("@Al ", caret)
  expect draft.pieces() == [:reference("@Al", survivor), :text(" ")]
}

test "a new text that was typed over the selection replaces all of it" {
  var draft = greeting()
  draft.select(18, 21)
  draft.set_text("Hi @Ada Lovelace, @!", 19)
  expect draft.pieces() == [:text("Hi "), ada, :text(", @!")] and draft.query()?.text == ""
}

test "a mention that's added or deleted away from the caret leaves the next one alone" {
  var draft = greeting()
  before = each("Hi @Cy @Ada Lovelace, ", "Hi @Ada Lovelace, @Bob ", "Hi ")
  draft.set_text("{before}@Bo!", before.size + 4)
  expect draft.pieces().last_items(2) == [bo, :text("!")]
  expect draft.pieces().has(ada) == (before != "Hi ")
}

test "deleting a mention away from the caret doesn't give its value to a longer name" {
  var draft = loaded([bo, :text(" "), :reference("@Bob", 3), :text("!")])
  draft.set_text("@Bob!", 5)
  expect draft.pieces() == [:reference("@Bob", 3), :text("!")]
}

test "a guessed edit never deletes text that the box shows" {
  var draft = greeting()
  draft.set_text("Hi @Ada Lovelace, @Cy!", 21)
  expect draft.pieces() == [:text("Hi "), ada, :text(", @Cy!")]
}

test "a guessed edit takes whole characters, even if they share a first or a last byte" {
  var draft = greeting()
  draft.replace(0, 2, "é")
  other = each("è", "©")
  draft.set_text("{other} @Ada Lovelace, @Bo!", 22)
  expect draft.pieces() == [:text("{other} "), ada, :text(", "), bo, :text("!")]
}

test "the same text only moves the caret" {
  var draft = greeting()
  draft.select(3, 16)
  draft.set_text(greeting().text, 16)
  expect draft.pieces() == greeting().pieces() and draft.anchor == 16 and draft.caret == 16
}

test "a new text with a bad caret is refused" {
  var draft = greeting()
  expect draft.set_text("é", each(-1, 1, 3)) fails BadRange { .. }
  expect draft == greeting()
}

test "quoting a selection only keeps its references if the mark is reported by itself" {
  var whole = loaded([:reference("@Al", 1), :text(" and "), bo])
  whole.select(0, 11)
  var marked = copy whole
  whole.set_text("> @Al and @Bo", 13)
  expect whole.pieces() == [:text("> @Al and @Bo")]
  marked.replace(0, 0, "> ")
  expect marked.pieces() == [:text("> "), :reference("@Al", 1), :text(" and "), bo]
}

// Ranges that a keyboard writes again.

test "a key that comes with a label's last word keeps the reference" {
  var draft = loaded([:text("Hi "), ada], each(OnCut.all))
  draft.replace(8, 16, "Lovelace,")
  expect draft.pieces() == [:text("Hi "), ada, :text(",")]
  expect draft.caret == 17 and draft.query() is none
}

test "writing a label's last word back changes nothing" {
  before = loaded([:text("Hi "), ada], each(OnCut.all))
  var draft = copy before
  draft.replace(8, 16, "Lovelace")
  expect draft == before
}

test "a backspace that comes as a label's last word cuts the reference as any backspace does" {
  var removed = loaded([:text("Hi "), ada], :remove)
  var plain = loaded([:text("Hi "), ada], :to_text)
  removed.replace(8, 16, "Lovelac")
  expect removed.pieces() == [:text("Hi ")] and removed.caret == 3
  plain.replace(8, 16, "Lovelac")
  expect plain.pieces() == [:text("Hi @Ada Lovelac")] and plain.caret == 15
  expect plain.query()?.text == "Ada Lovelac"
}

test "a label that's written back changed goes by the range as given" {
  (start, written, text) = each((8, "Loveless", "Hi Loveless"), (3, "@Ada Smith", "Hi @Ada Smith"))
  var draft = loaded([:text("Hi "), ada])
  draft.replace(start, 16, written)
  expect draft.pieces() == [:text(text)] and draft.caret == text.size
}

test "a label that's typed over its selected reference is plain" {
  var draft = loaded([:text("Hi "), ada])
  draft.select(3, 16)
  draft.replace(3, 16, "@Ada Lovelace")
  expect draft.pieces() == [:text("Hi @Ada Lovelace")] and draft.query()?.text == "Ada Lovelace"
}

test "a correction before a reference keeps it" {
  var draft = loaded([:text("im "), :reference("@Zoë", 7)])
  draft.replace(0, 8, "I'm @Zoë")
  expect draft.pieces() == [:text("I'm "), :reference("@Zoë", 7)]
  expect draft.caret == 9 and draft.query() is none
}

test "references that are written back keep their own values" {
  al: Piece<Int> = :reference("@Al", 1)
  before = loaded([al, :text(" "), bo])
  var added = copy before, parted = copy before, deleted = copy before
  added.replace(0, 7, "@Cy @Al @Bo")
  expect added.pieces() == [:text("@Cy "), al, :text(" "), bo]
  parted.replace(0, 7, "@Al and @Bo")
  expect parted.pieces() == [al, :text(" and "), bo]
  deleted.replace(0, 7, "@Bo")
  expect deleted.pieces() == [bo]
}

test "a key that repeats a label's last letter is typed and deleted outside it" {
  ann: Piece<Int> = :reference("@Ann", 7)
  var draft = loaded([ann])
  draft.replace(1, 4, "Annn")
  expect draft.pieces() == [ann, :text("n")] and draft.caret == 5
  draft.replace(1, 5, "Ann")
  expect draft.pieces() == [ann] and draft.caret == 4
  draft.replace(1, 4, "An")
  expect draft.text == "" and draft.pieces() == []
}

test "a backspace and a key go at the end, even if a reference before them reads the same" {
  smile: Piece<Int> = :reference("😀", 1)
  var draft = loaded([smile, :text("😀")])
  draft.replace(0, 8, "😀")
  expect draft.pieces() == [smile] and draft.caret == 4
  draft.replace(0, 4, "😀😀")
  expect draft.pieces() == [smile, :text("😀")] and draft.caret == 8
}

test "a range that only shrinks at its end loses that end, unless that starts inside a reference" {
  (first, kept) = each(("@Al", 1), ("@Alice", 2))
  var draft = loaded([:reference(first, 1), :text(" "), :reference("@Al", 2)])
  draft.replace(0, draft.text.size, "@Al")
  expect draft.pieces() == [:reference("@Al", kept)]
}

test "a whole label that's written back one character shorter is plain" {
  var draft = loaded([bo])
  draft.replace(0, 3, "@B")
  expect draft.pieces() == [:text("@B")]
}

test "a range from inside a reference that only gets shorter at its end is a backspace" {
  first: Piece<Int> = :reference("@0", 0)
  var draft = loaded([first, :text(" "), :reference("@1", 1), :text(" @2")])
  draft.replace(1, 7, "0 @")
  expect draft.pieces() == [first, :text(" 2")]
}

test "only a reference that the change touches widens the range" {
  var neither = greeting(), first = greeting(), second = greeting()
  neither.replace(8, 20, "Lovelace and @B")
  expect neither.pieces() == [:text("Hi "), ada, :text(" and "), bo, :text("!")]
  first.replace(8, 20, "Byron, @B")
  expect first.pieces() == [:text("Hi Byron, "), bo, :text("!")]
  second.replace(8, 20, "Lovelace, #B")
  expect second.pieces() == [:text("Hi "), ada, :text(", #B!")]
  expect [neither.caret, first.caret, second.caret] == [23, 12, 20]
}

test "a change is only looked for within the range" {
  var draft = loaded([:reference("@Ann", 7)], :to_text)
  draft.replace(1, 3, "Ann")
  expect draft.pieces() == [:text("@Annn")] and draft.caret == 4
}

test "a reference between two changes in one call becomes plain text" {
  var draft = greeting()
  draft.replace(0, 17, "Oh @Ada Lovelace;")
  expect draft.pieces() == [:text("Oh @Ada Lovelace; "), bo, :text("!")]
}

test "deleting the first of two that read the same has to be reported by its own range" {
  (end, written, left) = each((4, "", Piece<Int>.text("@Bo")), (7, "@Bo", bo))
  var draft = loaded([bo, :text(" @Bo")])
  draft.replace(0, end, written)
  expect draft.pieces() == [left]
}

test "a deletion that isn't at the end is of the first of two namesakes, however it's reported" {
  var draft = loaded([:reference("@Al", 1), :text(" "), :reference("@Al", 2), :text(" x")])
  if each(true, false) { draft.set_text("@Al x", 5) } else { draft.replace(0, 9, "@Al x") }
  expect draft.pieces() == [:reference("@Al", 2), :text(" x")]
}

test "a range that ends inside a reference and shrinks loses that end, unlike a deletion by itself" {
  pieces: List<Piece<Int>> = [:text("@0 "), :reference("@1", 1)]
  var draft = loaded(pieces)
  draft.replace(0, 4, "@")
  expect draft.pieces() == [:text("@")] and draft.caret == 1
  expect draft.undo() and draft.pieces() == pieces
  draft.replace(0, 3, "")
  expect draft.pieces() == [:reference("@1", 1)] and draft.caret == 0
}
