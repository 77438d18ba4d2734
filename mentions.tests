import ./tests/helpers { ada, bo, dismissed_draft, draft_of, greeting, loaded, triggers }

fn without_steps(take draft: Draft<Int>) -> Draft<Int> {
  draft.history.clear()
  draft
}

test "a trigger can't be whitespace, or be declared twice" {
  expect Draft<Int>.new([Trigger { character: '\n' }]) fails :whitespace('\n')
  expect Draft<Int>.new(triggers + [Trigger { character: '#' }]) fails :repeated('#')
}

test "a refusal says what was wrong" {
  expect "{TriggerError.repeated('#')}" == "the trigger # is declared twice"
  expect "{TriggerError.whitespace('\u{a0}')}" == "U+00a0 is whitespace, so it can't be a trigger"
  expect "{BadRange { start: 2, end: 1 }}" == "2..1 isn't a range of whole characters in the text"
  expect "{NoQuery {}}" == "no query is open"
  expect "{EmptyLabel {}}" == "a reference needs a label"
  expect "{NoRoom {}}" == "the message has no room for that label"
}

test "the query follows typing and deleting" {
  var draft = draft_of("Hi ")
  expect draft.query() is none
  draft.insert("@")
  expect draft.query()?.text == ""
  draft.insert("Ada L")
  expect draft.query() == Query { trigger: '@', text: "Ada L", start: 3, end: 9 }
  draft.insert(" B ")
  expect draft.query() is none
  draft.replace(7, 12, "")
  expect draft.query()?.text == "Ada"
}

test "the query follows the caret" {
  var draft = draft_of("@Ada and so #bug")
  draft.move_caret(3)
  expect draft.query()?.text == "Ad"
  draft.move_caret(each(0, 12))
  expect draft.query() is none
  draft.move_caret(16)
  expect draft.query()?.trigger == '#'
}

test "an edit before a trigger can put it in a word, or take it out of one" {
  var draft = draft_of("@example")
  draft.replace(0, 0, "ada")
  draft.move_caret(11)
  expect draft.query() is none
  draft.replace(3, 3, " ")
  draft.move_caret(12)
  expect draft.query()?.text == "example"
}

test "a trigger with a mark on it opens nothing, even if the caret is between them" {
  var draft = draft_of("#\u{fe0f}\u{20e3}")
  draft.move_caret(each(1, 4, 7))
  expect draft.query() is none
}

test "a selection closes the query, and typing replaces it" {
  var draft = draft_of("@Ada")
  (anchor, caret) = each((2, 4), (4, 2))
  draft.select(anchor, caret)
  expect draft.query() is none
  draft.insert("l")
  expect draft.text == "@Al" and draft.query()?.text == "Al"
}

test "a bad position is refused, and changes nothing" {
  before = draft_of("@é")
  var draft = copy before
  bad = each(-1, 2, 4, Int.min_value(), Int.max_value())
  expect draft.move_caret(bad) fails BadRange { .. }
  expect draft.select(bad, 1) fails BadRange { .. }
  expect draft.replace(0, bad, "x") fails BadRange { .. }
  expect draft.replace(bad, 3, "x") fails BadRange { .. }
  expect draft.replace(1, 0, "x") fails BadRange { start: 1, end: 0 }
  expect draft == before
}

test "a dismissed query stays dismissed through typing, deleting and caret moves" {
  var draft = dismissed_draft("Hi @A")
  expect draft.query() is none
  for key in ["d", "a", " ", "L"] {
    draft.insert(key)
    expect draft.query() is none
  }

  draft.replace(4, 9, "")
  expect draft.text == "Hi @" and draft.query() is none
  draft.move_caret(0)
  draft.move_caret(4)
  expect draft.query() is none
}

test "a dismissal moves with its trigger" {
  var draft = dismissed_draft("Hi @Ada")
  (start, end, inserted) = each((0, 0, "Oh! "), (0, 3, ""), (3, 3, "("), (0, 2, "Héllo"))
  draft.replace(start, end, inserted)
  draft.move_caret(draft.text.size)
  expect draft.query() is none
}

test "a dismissal survives a keyboard that rewrites the whole word" {
  var draft = dismissed_draft("Hi @ad")
  draft.replace(3, 6, each("@ada", "@Ad", "@"))
  expect draft.query() is none
}

test "a trigger that's typed again opens a query" {
  var draft = dismissed_draft("@Ada")
  if each(true, false) { draft.replace(0, 4, "") } else { draft.select(0, 4) }
  draft.insert("@")
  expect draft.query()?.start == 0
}

test "typing a trigger over a selection opens a query, even if that cuts a reference" {
  var draft = draft_of("@a @b", each(OnCut.all))
  draft.accept("@Bo", 2)
  draft.move_caret(2)
  draft.dismiss()
  draft.select(0, 5)
  draft.insert("@")
  draft.move_caret(1)
  expect draft.query()?.start == 0
}

test "a dismissal survives a keyboard that also corrects what's before the trigger" {
  var draft = dismissed_draft("cc:@ad")
  if each(true, false) { draft.replace(0, 6, "Cc:@ada") } else { draft.set_text("Cc:@ada", 7) }
  expect draft.text == "Cc:@ada" and draft.query() is none
}

test "a dismissal survives a correction that shifts its trigger" {
  (typed, corrected) = each(("\"@ad", "“@ada"), ("im @ad", "I'm @ada"), ("@a @b", "Oh @a @ba"))
  var draft = dismissed_draft(typed)
  if each(true, false) {
    draft.replace(0, typed.size, corrected)
  } else {
    draft.set_text(corrected, corrected.size)
  }

  expect draft.text == corrected and draft.query() is none
}

test "a correction dismisses no other trigger, unless it could be the dismissed one" {
  (corrected, is_open) = each(("O @a @ba", true), ("Oh @a @ba", false))
  var draft = dismissed_draft("@a @b")
  draft.replace(0, 5, corrected)
  draft.move_caret(corrected.size - 4)
  expect (draft.query()?.text == "a") == is_open
}

test "a trigger that's typed over a longer text opens a query, even if no selection was reported" {
  var draft = dismissed_draft("Hi @Ada!")
  if each(true, false) { draft.replace(0, 8, "@") } else { draft.set_text("@", 1) }
  expect draft.query()?.start == 0
}

test "a dismissal survives a rewrite that starts inside a reference" {
  var draft = draft_of("@b", each(OnCut.all))
  draft.accept("@Bo", 2)
  draft.insert(",@a")
  draft.dismiss()
  draft.replace(1, 6, "Bo,@ad")
  expect draft.text.ends_with("Bo,@ad") and draft.query() is none
}

test "another trigger in a dismissed one's place opens a query" {
  var draft = Draft<Int>.new([Trigger { character: '＠' }, Trigger { character: '＃' }])
  draft.insert("＠a")
  draft.dismiss()
  draft.replace(0, 4, "＃a")  // The two differ only in their last byte.
  expect draft.query()?.trigger == '＃'
}

test "a label doesn't inherit a dismissal from the query that it replaces" {
  var draft = dismissed_draft("@a @b")
  draft.replace(2, 3, "")
  draft.move_caret(4)
  draft.accept("@a@b", 1)
  expect without_steps(draft) == loaded(draft.pieces())
}

test "a dismissal is of one trigger, and doesn't uncover the one before it" {
  var draft = dismissed_draft("@Ada @B")
  expect draft.query() is none
  draft.insert(" @C")
  expect draft.query()?.text == "C"
  draft.dismiss()
  draft.move_caret(7)
  expect draft.query() is none
  draft.move_caret(4)
  expect draft.query()?.text == "Ada"
}

test "dismissing does nothing when no query is open" {
  var draft = draft_of("#bug ")
  draft.dismiss()
  draft.replace(4, 5, "")
  expect draft.query()?.text == "bug"
}

test "the message is returned as text and references" {
  expect greeting().text == "Hi @Ada Lovelace, @Bo!"
  expect greeting().pieces() == [:text("Hi "), ada, :text(", "), bo, :text("!")]
  expect draft_of("").pieces() == []
}

test "accepting replaces only the trigger and what's between it and the caret" {
  var draft = draft_of("(@Anna) @An")
  draft.move_caret(4)
  draft.accept("Zoë", 7)
  expect draft.pieces() == [:text("("), :reference("Zoë", 7), :text("na) @An")]
  expect draft.caret == 5 and draft.query() is none
}

test "a reference can be accepted right before another" {
  var draft = greeting()
  draft.replace(18, 18, "#")
  draft.accept("#bug", 3)
  expect draft.pieces() == [:text("Hi "), ada, :text(", "), :reference("#bug", 3), bo, :text("!")]
}

test "accepting needs an open query" {
  before = each(draft_of("ada@example"), dismissed_draft("@ad"))
  var draft = copy before
  expect draft.accept("@Ada", 1) fails NoQuery {}
  expect draft == before
}

test "a reference needs a label" {
  var draft = draft_of("@ad")
  expect draft.accept("", 1) fails EmptyLabel {}
  expect draft.load([ada, :reference("", 1)]) fails EmptyLabel {}
  expect draft == draft_of("@ad")
}

test "no query opens in a reference, or reaches across one" {
  var draft = greeting()
  draft.move_caret(each(0..=22))
  expect draft.query() is none

  var crossed = draft_of("@a #")
  crossed.accept("bug", 1)
  crossed.insert("s")
  expect crossed.query() is none
}

test "an edit beside a reference leaves it whole" {
  var draft = greeting(each(OnCut.all))
  draft.replace(16, 18, "'s ")
  draft.replace(3, 3, "dear ")
  draft.replace(0, 3, "")
  expect draft.pieces() == [:text("dear "), ada, :text("'s "), bo, :text("!")]
}

test "an edit that changes nothing cuts nothing" {
  var draft = greeting(each(OnCut.all))
  draft.replace(5, 5, "")
  expect draft.pieces() == greeting().pieces() and draft.caret == 5
}

test "a cut reference can turn into plain text, and its query opens again" {
  var draft = greeting(:to_text)
  draft.replace(15, 16, "")
  expect draft.pieces() == [:text("Hi @Ada Lovelac, "), bo, :text("!")]
  expect draft.query()?.text == "Ada Lovelac"
}

test "text that replaces a selected reference is plain, even if it's the same" {
  var draft = greeting(each(OnCut.all))
  draft.select(18, 21)
  draft.replace(18, 21, "@Bo")
  expect draft.pieces() == [:text("Hi "), ada, :text(", @Bo!")]
}

test "deleting any part of a reference removes it whole" {
  var draft = greeting()
  at = each(3..16)
  draft.replace(at, at + 1, "")
  expect draft.pieces() == [:text("Hi , "), bo, :text("!")] and draft.caret == 3
}

test "typing inside a reference cuts it" {
  (on_cut, text, caret) =
    each((OnCut.remove, "Hi @Ada Lovelace, x!", 19), (OnCut.to_text, "Hi @Ada Lovelace, @Bxo!", 21))

  var draft = greeting(on_cut)
  draft.move_caret(20)
  draft.insert("x")
  expect draft.text == text and draft.caret == caret
  expect draft.references.map(reference => reference.value) == [1]
}

test "one edit can cut two references" {
  (on_cut, text) = each((OnCut.remove, "Hi -!"), (OnCut.to_text, "Hi @Ada-o!"))
  var draft = greeting(on_cut)
  draft.replace(7, 20, "-")
  expect draft.pieces() == [:text(text)]
}

test "a new text is read as the key that made it" {
  var draft = greeting()
  draft.set_text("Hi @Ada Lovelace, @Bo! #é", 26)
  expect draft.query()?.text == "é"
  draft.move_caret(16)
  draft.set_text("Hi @Ada Lovelac, @Bo! #é", 15)
  expect draft.pieces() == [:text("Hi , "), bo, :text("! #é")] and draft.caret == 3
}

test "the caret says which of two namesakes was deleted" {
  var draft = draft_of("")
  for id in [1, 2] {
    draft.insert("@")
    draft.accept("@Al", id)
    draft.insert(" ")
  }

  (caret, survivor) = each((0, 2), (4, 1))
  draft.set_text("@Al ", caret)
  expect draft.pieces() == [:reference("@Al", survivor), :text(" ")]
}

test "a new text that was typed over the selection replaces all of it" {
  var draft = greeting()
  draft.select(18, 21)
  draft.set_text("Hi @Ada Lovelace, @!", 19)
  expect draft.pieces() == [:text("Hi "), ada, :text(", @!")] and draft.query()?.text == ""
}

test "a change away from the caret keeps the references and the dismissal that are after it" {
  var draft = greeting()
  draft.insert(" #a")
  draft.dismiss()
  draft.set_text("Hello @Ada Lovelace, @Bo! #a", 28)
  expect draft.pieces() == [:text("Hello "), ada, :text(", "), bo, :text("! #a")]
  expect draft.caret == 28 and draft.query() is none
}

test "a paste before a dismissed trigger moves it, even if it starts with the same trigger" {
  var draft = dismissed_draft("@a")
  draft.set_text("@b @a", 3)
  expect draft.query()?.text == "b "
  draft.move_caret(5)
  expect draft.query() is none
}

test "a mention that's added or deleted away from the caret leaves the next one alone" {
  var draft = greeting()
  before = each("Hi @Cy @Ada Lovelace, ", "Hi @Ada Lovelace, @Bob ", "Hi ")
  draft.set_text("{before}@Bo!", before.size + 4)
  expect draft.pieces().last_items(2) == [bo, :text("!")]
  expect draft.pieces().has(ada) == (before != "Hi ")
}

test "a mention that's added or deleted away from the caret leaves the next one dismissed" {
  (before, after) = each(("@ad", "@bo @ad"), ("@bo @ad", "@ad"))
  var draft = dismissed_draft(before)
  draft.set_text(after, after.size)
  expect draft.query() is none
}

test "deleting a mention away from the caret doesn't give its value to a longer name" {
  var draft = loaded([bo, :text(" "), :reference("@Bob", 3), :text("!")])
  draft.set_text("@Bob!", 5)
  expect draft.pieces() == [:reference("@Bob", 3), :text("!")]
}

test "a guessed edit never deletes text that the box shows" {
  var draft = greeting()
  draft.set_text("Hi @Ada Lovelace, @Cy!", 21)
  expect draft.pieces() == [:text("Hi "), ada, :text(", @Cy!")]
}

test "a guessed edit takes whole characters, even if they share a first or a last byte" {
  var draft = greeting()
  draft.replace(0, 2, "é")
  other = each("è", "©")
  draft.set_text("{other} @Ada Lovelace, @Bo!", 22)
  expect draft.pieces() == [:text("{other} "), ada, :text(", "), bo, :text("!")]
}

test "the same text only moves the caret" {
  var draft = greeting()
  draft.select(3, 16)
  draft.set_text(greeting().text, 16)
  expect draft.pieces() == greeting().pieces() and draft.anchor == 16 and draft.caret == 16
}

test "a new text with a bad caret is refused" {
  var draft = greeting()
  expect draft.set_text("é", each(-1, 1, 3)) fails BadRange { .. }
  expect draft == greeting()
}

test "a saved message can be edited again" {
  var draft = dismissed_draft("@x")
  draft.load(greeting().pieces())
  expect draft == without_steps(greeting())
}

test "loading joins text pieces, and loading nothing clears the draft" {
  var draft = greeting()
  draft.load([:text(""), ada, bo, :text("a"), :text("b")])
  expect draft.pieces() == [ada, bo, :text("ab")]
  draft.load([])
  expect draft == draft_of("")
}

test "a key that comes with a label's last word keeps the reference" {
  var draft = loaded([:text("Hi "), ada], each(OnCut.all))
  draft.replace(8, 16, "Lovelace,")
  expect draft.pieces() == [:text("Hi "), ada, :text(",")]
  expect draft.caret == 17 and draft.query() is none
}

test "writing a label's last word back changes nothing" {
  before = loaded([:text("Hi "), ada], each(OnCut.all))
  var draft = copy before
  draft.replace(8, 16, "Lovelace")
  expect draft == before
}

test "a backspace that comes as a label's last word cuts the reference as any backspace does" {
  var removed = loaded([:text("Hi "), ada], :remove)
  var plain = loaded([:text("Hi "), ada], :to_text)
  removed.replace(8, 16, "Lovelac")
  expect removed.pieces() == [:text("Hi ")] and removed.caret == 3
  plain.replace(8, 16, "Lovelac")
  expect plain.pieces() == [:text("Hi @Ada Lovelac")] and plain.caret == 15
  expect plain.query()?.text == "Ada Lovelac"
}

test "a label that's written back changed goes by the range as given" {
  (start, written, text) = each((8, "Loveless", "Hi Loveless"), (3, "@Ada Smith", "Hi @Ada Smith"))
  var draft = loaded([:text("Hi "), ada])
  draft.replace(start, 16, written)
  expect draft.pieces() == [:text(text)] and draft.caret == text.size
}

test "a label that's typed over its selected reference is plain" {
  var draft = loaded([:text("Hi "), ada])
  draft.select(3, 16)
  draft.replace(3, 16, "@Ada Lovelace")
  expect draft.pieces() == [:text("Hi @Ada Lovelace")] and draft.query()?.text == "Ada Lovelace"
}

test "a correction before a reference keeps it" {
  var draft = loaded([:text("im "), :reference("@Zoë", 7)])
  draft.replace(0, 8, "I'm @Zoë")
  expect draft.pieces() == [:text("I'm "), :reference("@Zoë", 7)]
  expect draft.caret == 9 and draft.query() is none
}

test "references that are written back keep their own values" {
  al: Piece<Int> = :reference("@Al", 1)
  before = loaded([al, :text(" "), bo])
  var added = copy before, parted = copy before, deleted = copy before
  added.replace(0, 7, "@Cy @Al @Bo")
  expect added.pieces() == [:text("@Cy "), al, :text(" "), bo]
  parted.replace(0, 7, "@Al and @Bo")
  expect parted.pieces() == [al, :text(" and "), bo]
  deleted.replace(0, 7, "@Bo")
  expect deleted.pieces() == [bo]
}

test "a key that repeats a label's last letter is typed and deleted outside it" {
  ann: Piece<Int> = :reference("@Ann", 7)
  var draft = loaded([ann])
  draft.replace(1, 4, "Annn")
  expect draft.pieces() == [ann, :text("n")] and draft.caret == 5
  draft.replace(1, 5, "Ann")
  expect draft.pieces() == [ann] and draft.caret == 4
  draft.replace(1, 4, "An")
  expect draft.text == "" and draft.pieces() == []
}

test "a backspace and a key go at the end, even if a reference before them reads the same" {
  smile: Piece<Int> = :reference("😀", 1)
  var draft = loaded([smile, :text("😀")])
  draft.replace(0, 8, "😀")
  expect draft.pieces() == [smile] and draft.caret == 4
  draft.replace(0, 4, "😀😀")
  expect draft.pieces() == [smile, :text("😀")] and draft.caret == 8
}

test "a range that only shrinks at its end loses that end, unless that starts inside a reference" {
  (first, kept) = each(("@Al", 1), ("@Alice", 2))
  var draft = loaded([:reference(first, 1), :text(" "), :reference("@Al", 2)])
  draft.replace(0, draft.text.size, "@Al")
  expect draft.pieces() == [:reference("@Al", kept)]
}

test "a whole label that's written back one character shorter is plain" {
  var draft = loaded([bo])
  draft.replace(0, 3, "@B")
  expect draft.pieces() == [:text("@B")]
}

test "a range from inside a reference that only gets shorter at its end is a backspace" {
  first: Piece<Int> = :reference("@0", 0)
  var draft = loaded([first, :text(" "), :reference("@1", 1), :text(" @2")])
  draft.replace(1, 7, "0 @")
  expect draft.pieces() == [first, :text(" 2")]
}

test "only a reference that the change touches widens the range" {
  var neither = greeting(), first = greeting(), second = greeting()
  neither.replace(8, 20, "Lovelace and @B")
  expect neither.pieces() == [:text("Hi "), ada, :text(" and "), bo, :text("!")]
  first.replace(8, 20, "Byron, @B")
  expect first.pieces() == [:text("Hi Byron, "), bo, :text("!")]
  second.replace(8, 20, "Lovelace, #B")
  expect second.pieces() == [:text("Hi "), ada, :text(", #B!")]
  expect [neither.caret, first.caret, second.caret] == [23, 12, 20]
}

test "a change is only looked for within the range" {
  var draft = loaded([:reference("@Ann", 7)], :to_text)
  draft.replace(1, 3, "Ann")
  expect draft.pieces() == [:text("@Annn")] and draft.caret == 4
}

test "a reference between two changes in one call becomes plain text" {
  var draft = greeting()
  draft.replace(0, 17, "Oh @Ada Lovelace;")
  expect draft.pieces() == [:text("Oh @Ada Lovelace; "), bo, :text("!")]
}

test "deleting the first of two that read the same has to be reported by its own range" {
  (end, written, left) = each((4, "", Piece<Int>.text("@Bo")), (7, "@Bo", bo))
  var draft = loaded([bo, :text(" @Bo")])
  draft.replace(0, end, written)
  expect draft.pieces() == [left]
}

test "a deletion that isn't at the end is of the first of two namesakes, however it's reported" {
  var draft = loaded([:reference("@Al", 1), :text(" "), :reference("@Al", 2), :text(" x")])
  if each(true, false) { draft.set_text("@Al x", 5) } else { draft.replace(0, 9, "@Al x") }
  expect draft.pieces() == [:reference("@Al", 2), :text(" x")]
}

test "a range that ends inside a reference and shrinks loses that end, unlike a deletion by itself" {
  pieces: List<Piece<Int>> = [:text("@0 "), :reference("@1", 1)]
  var draft = loaded(pieces)
  draft.replace(0, 4, "@")
  expect draft.pieces() == [:text("@")] and draft.caret == 1
  expect draft.undo() and draft.pieces() == pieces
  draft.replace(0, 3, "")
  expect draft.pieces() == [:reference("@1", 1)] and draft.caret == 0
}

test "a reference that's kept doesn't inherit a dismissal from the trigger whose place it takes" {
  var draft = loaded([:text("@a "), bo], :to_text)
  draft.move_caret(2)
  draft.dismiss()
  draft.replace(0, 6, "@Bo")
  expect draft.pieces() == [bo]
  draft.replace(2, 3, "")
  expect draft.query()?.text == "B"
}

test "a mention that's cut and pasted is plain text" {
  var draft = loaded([bo, :text(" hi ")])
  draft.replace(0, 3, "")
  draft.move_caret(4)
  draft.insert("@Bo")
  expect draft.pieces() == [:text(" hi @Bo")]
}

test "quoting a selection only keeps its references if the mark is reported by itself" {
  var whole = loaded([:reference("@Al", 1), :text(" and "), bo])
  whole.select(0, 11)
  var marked = copy whole
  whole.set_text("> @Al and @Bo", 13)
  expect whole.pieces() == [:text("> @Al and @Bo")]
  marked.replace(0, 0, "> ")
  expect marked.pieces() == [:text("> "), :reference("@Al", 1), :text(" and "), bo]
}

test "letters that are typed straight after a reference leave it a reference" {
  var draft = loaded([:reference("@Al", 1)])
  for key in ["i", "c", "e"] { draft.insert(key) }
  expect draft.pieces() == [:reference("@Al", 1), :text("ice")]
}

test "a small step holds little of a long message, however it's reported" {
  var draft = loaded(List.filled_by(2000, at => if at % 2 == 0 { bo } else { :text(" hi ") }))
  (size, text) = (draft.text.size, copy draft.text)
  match each(0..5) {
    0 => draft.replace(0, size, "{text}!")
    1 => draft.replace(0, size, "Oh {text}")
    2 => draft.replace(1, size, "Al{text[3..]}")
    3 => draft.set_text(text[7..], size - 7)
    else => draft.set_text(text[..size - 1], size - 1)
  }

  expect draft.history.past.size == 1 and draft.undo() and draft.text == text
  ahead = draft.history.future[0].patch
  expect draft.redo()
  behind = draft.history.past[0].patch
  expect ahead.text.size + behind.text.size <= 7
  expect ahead.references.size + behind.references.size <= 1
}

table Sample | character: Char {
  at         | '@'
  letter     | 'a'
  space      | ' '
  accent     | 'é'
  emoji      | '😀'
}

fn text_of(samples: [Sample]) -> Text {
  Text.from_chars(samples.first_items(4).map(each => each.character))
}

// Each number picks a position between characters.
type Call =
  | insert(List<Sample>)
  | replace([u8; 4], List<Sample>)  // Writes a range again, with a range inside it replaced.
  | set_text([u8; 2], List<Sample>, u8)
  | select(u8, u8)
  | accept(List<Sample>)
  | load(List<Sample>, List<Sample>)
  | dismiss
  | undo
  | redo

fn position(text: Str, pick: u8) -> Int { text.first_bytes(Int(pick) % (text.size + 1)).size }

fn perform(edit draft: Draft<Int>, call: Call) {
  text = copy draft.text
  match call {
    :insert(added) => draft.insert(text_of(added))
    :replace(picks, added) => {
      at = picks.map(pick => position(text, pick)).sorted()
      draft.replace(at[0], at[3], "{text[at[0]..at[1]]}{text_of(added)}{text[at[2]..at[3]]}")
    }
    :set_text(picks, added, caret) => {
      at = picks.map(pick => position(text, pick)).sorted()
      new = "{text[..at[0]]}{text_of(added)}{text[at[1]..]}"
      draft.set_text(new, position(new, caret))
    }
    :select(anchor, caret) => draft.select(position(text, anchor), position(text, caret))
    :accept(name) => if draft.query() is not none {
      draft.accept("@{text_of(name)}", 3) catch NoRoom {} {}
    }
    :load(plain, name) =>
      draft.load([:text(text_of(plain)), :reference("@{text_of(name)}", 4), :text(" @")])
    :dismiss => draft.dismiss()
    :undo => draft.undo()
    :redo => draft.redo()
  }
}

// This compares each call with the same call on the same draft without its limit.
test "a call that fits does all that it would with no limit, and any other stays within it" (
  on_cut: OnCut,
  pick: u8,
  calls: List<Call>,
) {
  limit = Int(pick % 20)
  var draft = Draft<Int>.new(triggers, on_cut, max_bytes: limit)
  draft.load([bo, :text(" @a")])
  for call in calls {
    var free = Draft { ..draft, max_bytes: none }
    perform(edit free, call)
    perform(edit draft, call)
    expect draft.text.size <= limit and draft.bytes_left() == limit - draft.text.size
    expect draft.references.all(each => draft.text.slice(each.start, each.end()) == each.label)
    if free.text.size <= limit { expect draft == Draft { ..free, max_bytes: limit } }
  }
}
