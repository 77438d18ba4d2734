// Making a draft, its query, accepting, and saving and loading it.
import ./tests/helpers { ada, bo, dismissed_draft, draft_of, greeting, loaded, triggers }

fn without_steps(take draft: Draft<Int>) -> Draft<Int> {
  draft.history.clear()
  draft
}

test "a trigger can't be whitespace, or be declared twice" {
  expect Draft<Int>.new([Trigger { character: '\n' }]) fails :whitespace('\n')
  expect Draft<Int>.new(triggers + [Trigger { character: '#' }]) fails :repeated('#')
}

test "a refusal says what was wrong" {
  expect "{TriggerError.repeated('#')}" == "the trigger # is declared twice"
  expect "{TriggerError.whitespace('\u{a0}')}" == "U+00a0 is whitespace, so it can't be a trigger"
  expect "{BadRange { start: 2, end: 1 }}" == "2..1 isn't a range of whole characters in the text"
  expect "{NoQuery {}}" == "no query is open"
  expect "{EmptyLabel {}}" == "a reference needs a label"
  expect "{NoRoom {}}" == "the message has no room for that label"
}

test "the query follows typing and deleting" {
  var draft = draft_of("Hi ")
  expect draft.query() is none
  draft.insert("@")
  expect draft.query()?.text == ""
  draft.insert("Ada L")
  expect draft.query() == Query { trigger: '@', text: "Ada L", start: 3, end: 9 }
  draft.insert(" B ")
  expect draft.query() is none
  draft.replace(7, 12, "")
  expect draft.query()?.text == "Ada"
}

test "the query follows the caret" {
  var draft = draft_of("@Ada and so #bug")
  draft.move_caret(3)
  expect draft.query()?.text == "Ad"
  draft.move_caret(each(0, 12))
  expect draft.query() is none
  draft.move_caret(16)
  expect draft.query()?.trigger == '#'
}

test "an edit before a trigger can put it in a word, or take it out of one" {
  var draft = draft_of("@example")
  draft.replace(0, 0, "ada")
  draft.move_caret(11)
  expect draft.query() is none
  draft.replace(3, 3, " ")
  draft.move_caret(12)
  expect draft.query()?.text == "example"
}

test "a trigger with a mark on it opens nothing, even if the caret is between them" {
  var draft = draft_of("#\u{fe0f}\u{20e3}")
  draft.move_caret(each(1, 4, 7))
  expect draft.query() is none
}

test "a selection closes the query, and typing replaces it" {
  var draft = draft_of("@Ada")
  (anchor, caret) = each((2, 4), (4, 2))
  draft.select(anchor, caret)
  expect draft.query() is none
  draft.insert("l")
  expect draft.text == "@Al" and draft.query()?.text == "Al"
}

test "a bad position is refused, and changes nothing" {
  before = draft_of("@é")
  var draft = copy before
  bad = each(-1, 2, 4, Int.min_value(), Int.max_value())
  expect draft.move_caret(bad) fails BadRange { .. }
  expect draft.select(bad, 1) fails BadRange { .. }
  expect draft.replace(0, bad, "x") fails BadRange { .. }
  expect draft.replace(bad, 3, "x") fails BadRange { .. }
  expect draft.replace(1, 0, "x") fails BadRange { start: 1, end: 0 }
  expect draft == before
}

test "no query opens in a reference, or reaches across one" {
  var draft = greeting()
  draft.move_caret(each(0..=22))
  expect draft.query() is none

  var crossed = draft_of("@a #")
  crossed.accept("bug", 1)
  crossed.insert("s")
  expect crossed.query() is none
}

test "the message is returned as text and references" {
  expect greeting().text == "Hi @Ada Lovelace, @Bo!"
  expect greeting().pieces() == [:text("Hi "), ada, :text(", "), bo, :text("!")]
  expect draft_of("").pieces() == []
}

test "accepting replaces only the trigger and what's between it and the caret" {
  var draft = draft_of("(@Anna) @An")
  draft.move_caret(4)
  draft.accept("Zoë", 7)
  expect draft.pieces() == [:text("("), :reference("Zoë", 7), :text("na) @An")]
  expect draft.caret == 5 and draft.query() is none
}

test "a reference can be accepted right before another" {
  var draft = greeting()
  draft.replace(18, 18, "#")
  draft.accept("#bug", 3)
  expect draft.pieces() == [:text("Hi "), ada, :text(", "), :reference("#bug", 3), bo, :text("!")]
}

test "accepting needs an open query" {
  before = each(draft_of("ada@example"), dismissed_draft("@ad"))
  var draft = copy before
  expect draft.accept("@Ada", 1) fails NoQuery {}
  expect draft == before
}

test "a reference needs a label" {
  var draft = draft_of("@ad")
  expect draft.accept("", 1) fails EmptyLabel {}
  expect draft.load([ada, :reference("", 1)]) fails EmptyLabel {}
  expect draft == draft_of("@ad")
}

test "a label doesn't inherit a dismissal from the query that it replaces" {
  var draft = dismissed_draft("@a @b")
  draft.replace(2, 3, "")
  draft.move_caret(4)
  draft.accept("@a@b", 1)
  expect without_steps(draft) == loaded(draft.pieces())
}

test "a saved message can be edited again" {
  var draft = dismissed_draft("@x")
  draft.load(greeting().pieces())
  expect draft == without_steps(greeting())
}

test "loading joins text pieces, and loading nothing clears the draft" {
  var draft = greeting()
  draft.load([:text(""), ada, bo, :text("a"), :text("b")])
  expect draft.pieces() == [ada, bo, :text("ab")]
  draft.load([])
  expect draft == draft_of("")
}
