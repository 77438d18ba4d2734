// What the tests share.
import mentions { ByteCount, Draft, OnCut, Piece, Query, Trigger }

pub const triggers: List<Trigger> = [
  Trigger { character: '@', max_words: 3 },
  Trigger { character: '#' },
]

// A draft with this message, the caret at its end, and nothing to undo.
pub fn loaded(
  pieces: List<Piece<Int>>,
  on_cut: OnCut = :remove,
  max_bytes: ByteCount? = none,
) -> Draft<Int> {
  var draft = Draft<Int>.new(triggers, on_cut, max_bytes: max_bytes)
  draft.load(pieces)
  draft
}

// A draft that this text was pasted into.
pub fn draft_of(text: Str, on_cut: OnCut = :remove) -> Draft<Int> {
  var draft = Draft<Int>.new(triggers, on_cut)
  draft.insert(text)
  draft
}

// The same, with the query at its end dismissed.
pub fn dismissed_draft(text: Str) -> Draft<Int> {
  var draft = draft_of(text)
  expect draft.query() is not none
  draft.dismiss()
  draft
}

// "Hi @Ada Lovelace, @Bo!", with references at 3..16 and 18..21.
pub fn greeting(on_cut: OnCut = :remove) -> Draft<Int> {
  var draft = draft_of("Hi @ada l", on_cut)
  draft.accept("@Ada Lovelace", 1)
  draft.insert(", @")
  draft.accept("@Bo", 2)
  draft.insert("!")
  draft
}

pub const ada: Piece<Int> = :reference("@Ada Lovelace", 1)
pub const bo: Piece<Int> = :reference("@Bo", 2)

pub fn type_keys(edit draft: Draft<Int>, keys: Str) {
  for key in keys.chars { draft.insert("{key}") }
}

// The message, with each reference in brackets and followed by its value.
pub fn shown(draft: Draft<Int>) -> Text {
  draft.pieces()
    .map(piece => match piece {
      :text(text) => text
      :reference(label, value) => "[{label}]{value}"
    })
    .join("")
}

// Each query that opens as the caret goes through the text. A dismissal only shows in this way.
pub fn open_queries(draft: Draft<Int>) -> List<Query> {
  var moved = copy draft, found = List<Query>()
  for at in 0..=draft.text.size {
    if not draft.text.is_boundary(at) { continue }
    moved.move_caret(at)
    if moved.query() is some(query) { found.push(query) }
  }

  found
}

// Where those queries start.
pub fn open_starts(draft: Draft<Int>) -> List<Size> {
  var starts = open_queries(draft).map(query => query.start)
  starts.dedup()
  starts
}
