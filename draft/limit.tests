// The length limit.
import ../tests/helpers { bo, loaded, shown, triggers, type_keys }

test "typing stops at the limit, and a key that finds no room discards nothing" {
  var draft = loaded([], max_bytes: 8)
  type_keys(edit draft, "Hi there!")
  expect draft.text == "Hi there" and draft.caret == 8 and draft.bytes_left() == 0
  draft.replace(7, 8, "")
  draft.undo()
  type_keys(edit draft, "!")
  expect draft.text == "Hi there"
  expect draft.redo() and draft.text == "Hi ther" and draft.bytes_left() == 1
}

test "a paste is cut short, and its step has what went in" {
  var draft = loaded([:text("ab yz")], max_bytes: 10)
  draft.move_caret(3)
  draft.insert("cdefghij")
  expect draft.text == "ab cdefgyz" and draft.caret == 8
  expect draft.undo() and draft.text == "ab yz" and draft.caret == 3
  expect draft.redo() and draft.text == "ab cdefgyz" and draft.caret == 8
}

test "only whole characters go in" {
  var draft = loaded([], max_bytes: 6)
  draft.insert("a你好b")
  expect draft.text == "a你" and draft.caret == 4 and draft.bytes_left() == 2
  before = copy draft
  draft.insert("好")
  expect draft == before
  draft.insert("\u{e9}")
  expect draft.text == "a你\u{e9}" and draft.bytes_left() == 0
}

test "a selection makes room for what's pasted over it" {
  var draft = loaded([:reference("@Al", 1), :text(" hello you")], max_bytes: 13)
  draft.select(4, 9)
  draft.insert("goodbye")
  expect shown(draft) == "[@Al]1 goodb you" and draft.caret == 9
}

test "a selection goes even if nothing fits in its place" {
  var draft = loaded([:text("abc")], max_bytes: 3)
  draft.select(1, 2)
  draft.insert("好")
  expect draft.text == "ac" and (draft.anchor, draft.caret) == (1, 1)
}

test "a paste that's cut short can leave a query open" {
  var draft = loaded([], max_bytes: 10)
  type_keys(edit draft, "Hi @a")
  draft.accept("@Ada", 7)
  expect draft.bytes_left() == 3
  draft.insert(" @bob")
  expect shown(draft) == "Hi [@Ada]7 @b" and draft.query()?.text == "b"
}

test "a limit of 0 lets nothing in" {
  var draft = loaded([], max_bytes: 0)
  type_keys(edit draft, "@a")
  expect draft.text == "" and draft.query() is none and draft.bytes_left() == 0
  expect not draft.can_undo()
}

test "a draft with no limit says so, and takes a paste of 1 MB whole" {
  var draft = Draft<Int>.new(triggers)
  draft.insert("a".repeat(1 << 20))
  expect draft.text.size == 1 << 20 and draft.bytes_left() is none
}

test "a reference that goes whole makes room for what cuts it" {
  var draft = loaded([:reference("@Ada", 1), :text(" x")], max_bytes: 6)
  draft.move_caret(2)
  draft.insert("hello")
  expect shown(draft) == "hell x" and draft.caret == 4
}

test "a key that finds no room doesn't cut the reference that it's in" {
  var draft = loaded([:reference("@Al", 1)], each(OnCut.all), max_bytes: 3)
  draft.move_caret(2)
  before = copy draft
  draft.insert("😀")
  expect draft == before
}

test "a paste that's cut to one character is a key, and one that finds no room ends no row" {
  var draft = loaded([], max_bytes: 3)
  type_keys(edit draft, "a好😀b")
  draft.insert("cde")
  expect draft.text == "abc" and draft.undo() and draft.text == ""
}

test "a box's whole contents lose only what they added" {
  var draft = loaded([:text("one three")], max_bytes: 11)
  draft.move_caret(4)
  draft.set_text("one two three", 8)
  expect draft.text == "one twthree" and draft.caret == 6

  var full = loaded([:text("one three")], max_bytes: 9)
  full.move_caret(4)
  full.set_text("one two three", 8)
  expect full.text == "one three" and full.caret == 4 and not full.can_undo()
}

test "whole contents that add text are only typing if the caret is after it" {
  before = loaded([:text("one 1 "), :reference("@Al", 1)], max_bytes: 10)
  var draft = copy before
  draft.set_text("one twos1 @Al", each(0, 4, 5, 6, 7, 9, 13))
  expect draft == before
  draft.set_text("one twos1 @Al", 8)
  expect shown(draft) == "one t1 [@Al]1" and draft.caret == 5
  expect draft.undo() and shown(draft) == "one 1 [@Al]1"
}

test "a change away from the caret that finds no room cuts no reference, and leaves the caret" {
  var draft = loaded([:reference("@Al", 1), :text(" x")], each(OnCut.all), max_bytes: 5)
  draft.set_text("@Axel x", 6)
  expect shown(draft) == "[@Al]1 x" and draft.caret == 5 and not draft.can_undo()
}

test "whole contents that aren't typing go in whole, or change nothing" {
  before = loaded([:text("pay 1000")], max_bytes: each(8, 10, 11))
  var draft = copy before
  draft.set_text("**pay 1000**", 12)
  expect draft.text == "pay 1000" and draft.caret == 8 and not draft.can_undo()
  expect draft == before

  var roomy = loaded([:text("pay 1000")], max_bytes: 12)
  roomy.set_text("**pay 1000**", 12)
  expect roomy.text == "**pay 1000**" and roomy.caret == 12
}

test "what's typed over the selection is cut short, however it's reported" {
  var draft = loaded([:text("pay 1000")], max_bytes: 8)
  draft.select(4, 8)
  match each(0..3) {
    0 => draft.insert("200000")
    1 => draft.replace(4, 8, "200000")
    else => draft.set_text("pay 200000", 10)
  }

  expect draft.text == "pay 2000" and draft.caret == 8
}

test "a correction that doesn't fit leaves the text, the selection and the steps" {
  var draft = loaded([:text("say ten")], max_bytes: 8)
  type_keys(edit draft, "!")
  draft.undo()
  anchor = each(2, 0)
  draft.select(anchor, 2)
  draft.replace(4, 7, "often")
  expect draft.text == "say ten" and (draft.anchor, draft.caret) == (anchor, 2)
  expect draft.redo() and draft.text == "say ten!"
}

test "a correction that doesn't fit deletes no letter, and ends no row" {
  var draft = loaded([], max_bytes: 4)
  type_keys(edit draft, "cafe")
  before = copy draft
  draft.replace(0, 4, "caf\u{e9}")
  expect draft.text == "cafe" and draft == before
}

test "a word that grows anywhere but at its end goes in whole, or not at all" {
  (limit, expected) = each((8, "say ten"), (9, "say often"))
  var draft = loaded([:text("say ten")], max_bytes: limit)
  draft.replace(4, 7, "often")
  expect draft.text == expected and draft.caret == expected.size
}

test "a completion that's cut short is the start of the completed word" {
  (typed, completed, expected) = each(("acce", "acceptance", "accep"), ("the", "the one", "the o"))
  var draft = loaded([:text(typed)], max_bytes: 5)
  draft.replace(0, typed.size, completed)
  expect draft.text == expected and draft.caret == 5
}

test "a completion that ends inside a reference is only cut short if its change is at that end" {
  (written, expected) = each(("Anxyz", "@Anxn"), ("Annnn", "[@Ann]1"))
  var draft = loaded([:reference("@Ann", 1)], :to_text, max_bytes: 5)
  draft.replace(1, 3, written)
  expect shown(draft) == expected and draft.caret == 4
}

test "a correction keeps the references on both sides of its change, whether or not it fits" {
  (limit, expected) = each((10, "[@Al]1 & [@Bo]2"), (11, "[@Al]1 and [@Bo]2"))
  var draft = loaded([:reference("@Al", 1), :text(" & "), :reference("@Bo", 2)], max_bytes: limit)
  draft.replace(0, 9, "@Al and @Bo")
  expect shown(draft) == expected and draft.caret == draft.text.size
}

test "a correction that removes a reference has its room, and leaves it if that's too little" {
  (written, expected) = each(("Alexana", "Alexana"), ("Alexandria", "[@Ada Lo]1"))
  var draft = loaded([:reference("@Ada Lo", 1)], max_bytes: 7)
  draft.replace(1, 4, written)
  expect shown(draft) == expected and draft.caret == 7
}

test "a key that comes with a word and finds no room changes nothing" {
  var draft = loaded([:text("Hi "), :reference("@Ada", 1)], each(OnCut.all), max_bytes: 7)
  draft.replace(0, 1, "h")
  draft.undo()
  before = copy draft
  draft.replace(4, 7, each("Ada,", "Adaa"))
  expect draft == before
}

test "a key inside a rewritten label only finds room if the reference goes whole" {
  (on_cut, expected) = each((OnCut.remove, "Hi Aida"), (OnCut.to_text, "Hi [@Ada]1"))
  var draft = loaded([:text("Hi "), :reference("@Ada", 1)], on_cut, max_bytes: 7)
  draft.replace(4, 7, "Aida")
  expect shown(draft) == expected and draft.caret == 7
}

test "a completion that's cut to one character is a key, even if that repeats the last" {
  (completed, expected) = each(("abcd", "abc"), ("abcb", "abc"), ("abbc", "abb"), ("abbb", "abb"))
  var draft = loaded([], max_bytes: 3)
  type_keys(edit draft, "ab")
  draft.replace(0, 2, completed)
  expect draft.text == expected and draft.caret == 3
  expect draft.undo() and draft.text == ""
}

test "a label that just fits is a reference, since the query makes room for it" {
  var draft = loaded([:text("Hi @a")], max_bytes: 7)
  draft.accept("@Ada", 7)
  expect shown(draft) == "Hi [@Ada]7" and draft.bytes_left() == 0
}

test "a label that doesn't fit is refused, and its query stays open for one that does" {
  var draft = loaded([], max_bytes: 7)
  type_keys(edit draft, "Hi @a")
  expect draft.accept("@Alice", 1) fails NoRoom {}
  expect shown(draft) == "Hi @a" and draft.query()?.text == "a"
  draft.accept("@Ali", 2)
  expect shown(draft) == "Hi [@Ali]2" and draft.bytes_left() == 0
  expect draft.undo() and shown(draft) == "Hi @a"
}

test "a label that's one byte too long changes nothing, and discards nothing" {
  var draft = loaded([:text("@a "), :reference("@Bo", 2)], each(OnCut.all), max_bytes: 8)
  draft.move_caret(2)
  type_keys(edit draft, "l")
  draft.undo()
  before = copy draft
  expect draft.accept(each("@Alic", "@Zoë"), 1) fails NoRoom {}
  expect draft == before
}

test "a label that doesn't fit is refused, even if its start is just what was typed" {
  var draft = loaded([], max_bytes: 3)
  type_keys(edit draft, "@Al")
  before = copy draft
  expect draft.accept("@Alice", 1) fails NoRoom {}
  expect draft == before
}

test "only the query makes room for a label, and not the rest of its word" {
  var draft = loaded([:text("@Anna")], max_bytes: 5)
  draft.move_caret(3)
  expect draft.accept("@Ann", 1) fails NoRoom {}
  expect draft.query()?.text == "An"
  draft.accept("@Bo", 2)
  expect shown(draft) == "[@Bo]2na" and draft.caret == 3 and draft.bytes_left() == 0
}

test "a label that's shorter than its query makes room, which undo takes back" {
  var draft = loaded([], max_bytes: 8)
  type_keys(edit draft, "Hi @alic")
  draft.accept("@Al", 1)
  expect shown(draft) == "Hi [@Al]1" and draft.bytes_left() == 2
  type_keys(edit draft, "!!!")
  expect shown(draft) == "Hi [@Al]1!!"
  expect draft.undo() and shown(draft) == "Hi [@Al]1"
  expect draft.undo() and shown(draft) == "Hi @alic"
  expect draft.bytes_left() == 0 and draft.query()?.text == "alic"
}

test "a label that's refused ends no row" {
  var draft = loaded([], max_bytes: 6)
  type_keys(edit draft, "@a")
  expect draft.accept("@Alexandra", 1) fails NoRoom {}
  type_keys(edit draft, "l")
  expect draft.text == "@al"
  expect draft.undo() and draft.text == "" and not draft.can_undo()
}

test "a loaded message that's too long loses its end" {
  draft = loaded([:reference("@Al", 1), :text(" says hello")], max_bytes: 8)
  expect shown(draft) == "[@Al]1 says" and draft.caret == 8 and not draft.can_undo()
  expect loaded([:text("a你"), :text("好b")], max_bytes: 6).text == "a你"
}

test "a reference that loading cuts goes whole or leaves plain text, and all that follows goes" {
  (limit, removed, plain) = each(
    (0, "", ""),
    (3, "Hi ", "Hi "),
    (4, "Hi ", "Hi @"),
    (6, "Hi ", "Hi @Zo"),
    (7, "Hi ", "Hi @Zo"),
    (8, "Hi [@Zoë]1", "Hi [@Zoë]1"),
    (9, "Hi [@Zoë]1", "Hi [@Zoë]1@"),
    (11, "Hi [@Zoë]1[@Bo]2", "Hi [@Zoë]1[@Bo]2"),
  )

  pieces: List<Piece<Int>> = [:text("Hi "), :reference("@Zoë", 1), :reference("@Bo", 2), :text("!")]
  expect shown(loaded(pieces, :remove, max_bytes: limit)) == removed
  expect shown(loaded(pieces, :to_text, max_bytes: limit)) == plain
}

test "a load that's cut inside a reference goes by the draft's setting" {
  (on_cut, expected) = each((OnCut.remove, "Hi "), (OnCut.to_text, "Hi @Al"))
  expect shown(loaded([:text("Hi "), :reference("@Alice", 1)], on_cut, max_bytes: 6)) == expected
}

test "an empty label is refused, even past the limit" {
  var draft = loaded([:text("a")], max_bytes: 2)
  expect draft.load([:text("long"), :reference("", 1)]) fails EmptyLabel {}
  expect draft.text == "a"
}

test "a dismissal lasts through a rewrite that doesn't fit, and through undo and redo" {
  (limit, typed, written, expected) = each(
    (9, "i @b @a", "i @b @adrian @c", "i @b @adr"),
    (9, "i @b @a", "I really @B @a", "i @b @a"),
    (2, "(@", "“@", "(@"),
  )

  var draft = loaded([:text(typed)], max_bytes: limit)
  draft.dismiss()
  draft.replace(0, typed.size, written)
  expect draft.text == expected and draft.caret == expected.size and draft.query() is none
  expect draft.undo() == (expected != typed) and draft.text == typed and draft.query() is none
  expect draft.redo() == (expected != typed) and draft.text == expected and draft.query() is none
}

test "a dismissal lasts through keys that find no room, however they're reported" {
  var draft = loaded([:text("Hi @a")], max_bytes: 5)
  draft.dismiss()
  draft.insert("d")
  draft.replace(3, 5, "@ad")
  draft.set_text("Hi @ad", 6)
  draft.set_text("hi @ad", 6)
  expect draft.text == "Hi @a" and draft.query() is none
}

table Sample | character: Char {
  at         | '@'
  letter     | 'a'
  space      | ' '
  accent     | 'é'
  emoji      | '😀'
}

fn text_of(samples: [Sample]) -> Text {
  Text.from_chars(samples.first_items(4).map(each => each.character))
}

// Each number picks a position between characters.
type Call =
  | insert(List<Sample>)
  | replace([u8; 4], List<Sample>)  // Writes a range again, with a range inside it replaced.
  | set_text([u8; 2], List<Sample>, u8)
  | select(u8, u8)
  | accept(List<Sample>)
  | load(List<Sample>, List<Sample>)
  | dismiss
  | undo
  | redo

fn position(text: Str, pick: u8) -> Int { text.first_bytes(Int(pick) % (text.size + 1)).size }

fn perform(edit draft: Draft<Int>, call: Call) {
  text = copy draft.text
  match call {
    :insert(added) => draft.insert(text_of(added))
    :replace(picks, added) => {
      at = picks.map(pick => position(text, pick)).sorted()
      draft.replace(at[0], at[3], "{text[at[0]..at[1]]}{text_of(added)}{text[at[2]..at[3]]}")
    }
    :set_text(picks, added, caret) => {
      at = picks.map(pick => position(text, pick)).sorted()
      new = "{text[..at[0]]}{text_of(added)}{text[at[1]..]}"
      draft.set_text(new, position(new, caret))
    }
    :select(anchor, caret) => draft.select(position(text, anchor), position(text, caret))
    :accept(name) => if draft.query() is not none {
      draft.accept("@{text_of(name)}", 3) catch NoRoom {} {}
    }
    :load(plain, name) =>
      draft.load([:text(text_of(plain)), :reference("@{text_of(name)}", 4), :text(" @")])
    :dismiss => draft.dismiss()
    :undo => draft.undo()
    :redo => draft.redo()
  }
}

// This compares each call with the same call on the same draft without its limit.
test "a call that fits does all that it would with no limit, and any other stays within it" (
  on_cut: OnCut,
  pick: u8,
  calls: List<Call>,
) {
  limit = Int(pick % 20)
  var draft = Draft<Int>.new(triggers, on_cut, max_bytes: limit)
  draft.load([bo, :text(" @a")])
  for call in calls {
    var free = Draft { ..draft, max_bytes: none }
    perform(edit free, call)
    perform(edit draft, call)
    expect draft.text.size <= limit and draft.bytes_left() == limit - draft.text.size
    expect draft.references.all(each => draft.text.slice(each.start, each.end()) == each.label)
    if free.text.size <= limit { expect draft == Draft { ..free, max_bytes: limit } }
  }
}
