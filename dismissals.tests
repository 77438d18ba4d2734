// A dismissed query through edits. Undo and redo have their own tests, in draft/undo.tests.
import ./mentions { Draft, OnCut, Trigger }
import ./tests/helpers { ada, bo, dismissed_draft, draft_of, greeting, loaded }

test "a dismissed query stays dismissed through typing, deleting and caret moves" {
  var draft = dismissed_draft("Hi @A")
  expect draft.query() is none
  for key in ["d", "a", " ", "L"] {
    draft.insert(key)
    expect draft.query() is none
  }

  draft.replace(4, 9, "")
  expect draft.text == "Hi @" and draft.query() is none
  draft.move_caret(0)
  draft.move_caret(4)
  expect draft.query() is none
}

test "a dismissal moves with its trigger" {
  var draft = dismissed_draft("Hi @Ada")
  (start, end, inserted) = each((0, 0, "Oh! "), (0, 3, ""), (3, 3, "("), (0, 2, "Héllo"))
  draft.replace(start, end, inserted)
  draft.move_caret(draft.text.size)
  expect draft.query() is none
}

test "a dismissal survives a keyboard that rewrites the whole word" {
  var draft = dismissed_draft("Hi @ad")
  draft.replace(3, 6, each("@ada", "@Ad", "@"))
  expect draft.query() is none
}

test "a trigger that's typed again opens a query" {
  var draft = dismissed_draft("@Ada")
  if each(true, false) { draft.replace(0, 4, "") } else { draft.select(0, 4) }
  draft.insert("@")
  expect draft.query()?.start == 0
}

test "typing a trigger over a selection opens a query, even if that cuts a reference" {
  var draft = draft_of("@a @b", each(OnCut.all))
  draft.accept("@Bo", 2)
  draft.move_caret(2)
  draft.dismiss()
  draft.select(0, 5)
  draft.insert("@")
  draft.move_caret(1)
  expect draft.query()?.start == 0
}

test "a dismissal survives a keyboard that also corrects what's before the trigger" {
  var draft = dismissed_draft("cc:@ad")
  if each(true, false) { draft.replace(0, 6, "Cc:@ada") } else { draft.set_text("Cc:@ada", 7) }
  expect draft.text == "Cc:@ada" and draft.query() is none
}

test "a dismissal survives a correction that shifts its trigger" {
  (typed, corrected) = each(("\"@ad", "“@ada"), ("im @ad", "I'm @ada"), ("@a @b", "Oh @a @ba"))
  var draft = dismissed_draft(typed)
  if each(true, false) {
    draft.replace(0, typed.size, corrected)
  } else {
    draft.set_text(corrected, corrected.size)
  }

  expect draft.text == corrected and draft.query() is none
}

test "a correction dismisses no other trigger, unless it could be the dismissed one" {
  (corrected, is_open) = each(("O @a @ba", true), ("Oh @a @ba", false))
  var draft = dismissed_draft("@a @b")
  draft.replace(0, 5, corrected)
  draft.move_caret(corrected.size - 4)
  expect (draft.query()?.text == "a") == is_open
}

test "a trigger that's typed over a longer text opens a query, even if no selection was reported" {
  var draft = dismissed_draft("Hi @Ada!")
  if each(true, false) { draft.replace(0, 8, "@") } else { draft.set_text("@", 1) }
  expect draft.query()?.start == 0
}

test "a dismissal survives a rewrite that starts inside a reference" {
  var draft = draft_of("@b", each(OnCut.all))
  draft.accept("@Bo", 2)
  draft.insert(",@a")
  draft.dismiss()
  draft.replace(1, 6, "Bo,@ad")
  expect draft.text.ends_with("Bo,@ad") and draft.query() is none
}

test "another trigger in a dismissed one's place opens a query" {
  var draft = Draft<Int>.new([Trigger { character: '＠' }, Trigger { character: '＃' }])
  draft.insert("＠a")
  draft.dismiss()
  draft.replace(0, 4, "＃a")  // The two differ only in their last byte.
  expect draft.query()?.trigger == '＃'
}

test "a dismissal is of one trigger, and doesn't uncover the one before it" {
  var draft = dismissed_draft("@Ada @B")
  expect draft.query() is none
  draft.insert(" @C")
  expect draft.query()?.text == "C"
  draft.dismiss()
  draft.move_caret(7)
  expect draft.query() is none
  draft.move_caret(4)
  expect draft.query()?.text == "Ada"
}

test "dismissing does nothing when no query is open" {
  var draft = draft_of("#bug ")
  draft.dismiss()
  draft.replace(4, 5, "")
  expect draft.query()?.text == "bug"
}

test "a change away from the caret keeps the references and the dismissal that are after it" {
  var draft = greeting()
  draft.insert(" #a")
  draft.dismiss()
  draft.set_text("Hello @Ada Lovelace, @Bo! #a", 28)
  expect draft.pieces() == [:text("Hello "), ada, :text(", "), bo, :text("! #a")]
  expect draft.caret == 28 and draft.query() is none
}

test "a paste before a dismissed trigger moves it, even if it starts with the same trigger" {
  var draft = dismissed_draft("@a")
  draft.set_text("@b @a", 3)
  expect draft.query()?.text == "b "
  draft.move_caret(5)
  expect draft.query() is none
}

test "a mention that's added or deleted away from the caret leaves the next one dismissed" {
  (before, after) = each(("@ad", "@bo @ad"), ("@bo @ad", "@ad"))
  var draft = dismissed_draft(before)
  draft.set_text(after, after.size)
  expect draft.query() is none
}

test "a reference that's kept doesn't inherit a dismissal from the trigger whose place it takes" {
  var draft = loaded([:text("@a "), bo], :to_text)
  draft.move_caret(2)
  draft.dismiss()
  draft.replace(0, 6, "@Bo")
  expect draft.pieces() == [bo]
  draft.replace(2, 3, "")
  expect draft.query()?.text == "B"
}
