// Compares a Draft with a slow model, in which each character carries what's known about it, so
// that there are no offsets to keep up to date.
import mentions { ByteCount, Draft, OnCut, Piece, Query, Trigger }
import ./helpers { open_queries }

// With so few keys, random actions often make a query, a word or an address.
table Key | character: Char {
  at      | '@'
  hash    | '#'
  letter  | 'a'
  accent  | 'é'
  space   | ' '
  newline | '\n'
  dot     | '.'
  comma   | ','
  emoji   | '😀'
}

// Something that a user does. A number picks one of the positions between characters.
type Action =
  | type_keys(List<Key>)
  | start_query(Key)
  | backspace
  | replace(u8, u8, List<Key>)
  | correct(u8, Key)  // Writes the text up to the caret again, with its first character changed.
  | rewrite([u8; 4], List<Key>)  // Writes a range again, with a range inside it replaced.
  | move_caret(u8)
  | select(u8, u8)
  | dismiss
  | accept(Key, List<Key>)
  | press(u8, Key?)  // A key or else a backspace, with some of the text before it written back.
  | end_step
  | undo
  | redo

// Each reference has its own id, which is also its value.
data Cell { character: Char, reference: Int? = none, is_dismissed: Bool = false }

data State { cells: List<Cell>, anchor: Int, caret: Int }

// An edit, with a copy of the message on each side as it was when last seen. A pair has the
// positions, before and after, of a character that was left in place or written back.
data Edit { before: State, after: State, pairs: List<(Int, Int)> }

data Model {
  on_cut: OnCut,
  max_steps: Int,
  max_bytes: Int? = none,
  cells: List<Cell> = [],
  anchor: Int = 0,
  caret: Int = 0,
  past: List<List<Edit>> = [],  // Each step is a list of edits.
  future: List<List<Edit>> = [],
  is_in_row: Bool = false,
}

fn cells_of(keys: [Key], reference: Int? = none) -> List<Cell> {
  keys.map(key => Cell { character: key.character, reference })
}

fn text_of(cells: [Cell]) -> Text { Text.from_chars(cells.map(cell => cell.character)) }

fn Model.position(self, pick: u8) -> Int { Int(pick) % (@cells.size + 1) }

fn Model.offset(self, position: Int) -> Int { text_of(@cells[..position]).size }

fn Model.is_inside_reference(self, position: Int) -> Bool {
  0 < position < @cells.size
    and @cells[position].reference is not none
    and @cells[position - 1].reference == @cells[position].reference
}

// A reference that goes on in `inserted` isn't cut.
fn Model.is_cut_at(self, position: Int, inserted: [Cell]) -> Bool {
  @is_inside_reference(position)
    and not inserted.any(cell => cell.reference == @cells[position].reference)
}

fn Model.replace(
  edit self,
  from: Int,
  to: Int,
  take inserted: List<Cell>,
  is_acceptance: Bool = false,
) {
  before = @state()
  var start = from, end = to, pairs = List<(Int, Int)>()
  if start < end or not inserted.is_empty() {
    cut = [start, end].filter(at => @is_cut_at(at, inserted)).map(at => @cells[at].reference)
    while @on_cut is :remove and @is_cut_at(start, inserted) { start -= 1 }
    while @on_cut is :remove and @is_cut_at(end, inserted) { end += 1 }
    for edit cell in @cells {
      if cut.has(cell.reference) { cell.reference = none }
    }
  }

  // Plain text has written a trigger back if it has that character as far from its start
  // as before, or isn't a single key and has it after as many others.
  if not is_acceptance and (from, to) != (min(@anchor, @caret), max(@anchor, @caret)) {
    for was in from..to {
      if @cells[was].character is not '@' | '#' { continue }
      (trigger, ahead) = (@cells[was].character, text_of(@cells[from..was]))
      for at in 0..inserted.size {
        if inserted[at].character != trigger or inserted[at].reference is not none { continue }
        now = text_of(inserted[..at])
        is_shifted = inserted.size > 1 and now.count("{trigger}") == ahead.count("{trigger}")
        if now.size != ahead.size and not is_shifted { continue }
        pairs.push((was, start + at))
        if @cells[was].is_dismissed { inserted[at].is_dismissed = true }
      }
    }
  }

  for was in 0..start { pairs.push((was, was)) }
  for was in end..@cells.size { pairs.push((was, was + inserted.size - (end - start))) }

  @cells = @cells[..start] + inserted + @cells[end..]
  @caret = start + inserted.size
  @anchor = @caret
  @record(Edit { before, after: @state(), pairs })
}

// Makes the edit in a copy, to see how long the text would be.
fn Model.fits(self, from: Int, to: Int, cells: [Cell]) -> Bool {
  limit = @max_bytes else return true
  var other = Model { on_cut: @on_cut, max_steps: 0, cells: @cells }
  other.replace(from, to, copy cells)
  text_of(other.cells).size <= limit
}

// Drops the last of what's typed until the edit fits.
fn Model.fitting(self, from: Int, to: Int, take cells: List<Cell>) -> List<Cell> {
  while not @fits(from, to, cells) { _ = cells.pop() }
  cells
}

fn Model.state(self) -> State { State { cells: @cells, anchor: @anchor, caret: @caret } }

fn Model.select(edit self, anchor: Int, caret: Int) {
  if (anchor, caret) != (@anchor, @caret) { @is_in_row = false }
  (@anchor, @caret) = (anchor, caret)
}

fn message_of(cells: [Cell]) -> List<(Char, Int?)> {
  cells.map(cell => (cell.character, cell.reference))
}

// The character that `longer` has before its caret, if it's otherwise the same as `shorter`.
fn extra_character(shorter: State, longer: State) -> Char? {
  at = shorter.caret
  if shorter.anchor != at or longer.anchor != at + 1 or longer.caret != at + 1 { return none }
  is_same = message_of(longer.cells[..at] + longer.cells[at + 1..]) == message_of(shorter.cells)
  if is_same and longer.cells[at].reference is none { longer.cells[at].character } else { none }
}

fn Edit.key(self) -> Char? { extra_character(@before, @after) }

fn Edit.is_backspace(self) -> Bool { extra_character(@after, @before) is not none }

fn Edit.is_followed_by(self, next: Edit) -> Bool {
  if @key() is some(earlier) and next.key() is some(later) {
    return later.is_space() or not earlier.is_space()
  }

  @is_backspace() and next.is_backspace()
}

fn Model.record(edit self, take new: Edit) {
  if message_of(new.before.cells) == message_of(new.after.cells) {
    if new.before.anchor != @anchor or new.before.caret != @caret { @is_in_row = false }
    return
  }

  if @is_in_row and @past.last()?.last() is some(latest) and latest.is_followed_by(new) {
    @past[@past.size - 1].push(new)
  } else {
    @past.push([new])
  }

  if @past.size > @max_steps { _ = @past.remove(0) }
  @future = []
  @is_in_row = true
}

// Takes back each edit of a step, and returns the step that takes that back in turn.
fn Model.take_back(edit self, edits: [Edit]) -> List<Edit> {
  var undone = List<Edit>()
  for each in reverse edits {
    left = State { ..each.after, cells: @cells }
    @cells = each.before.cells
    for at, cell in each.before.cells {
      twins = each.pairs.filter(pair => pair.0 == at and left.cells[pair.1].reference is none)
      if cell.reference is not none or twins.is_empty() { continue }

      // A dismissal that the edit itself carried over only goes back to where it was.
      @cells[at].is_dismissed = twins.any(
        ((_, twin)) => left.cells[twin].is_dismissed
          and (cell.is_dismissed or not each.after.cells[twin].is_dismissed)
      )
    }

    (@anchor, @caret) = (each.before.anchor, each.before.caret)
    undone.push(Edit { before: left, after: @state(), pairs: each.pairs.map(((a, b)) => (b, a)) })
  }

  @is_in_row = false
  undone
}

// Tries every change of `from..to` that would give `written`, and returns the best one's range.
fn Model.smallest_change(self, from: Int, to: Int, written: [Cell]) -> (Int, Int) {
  var ranges = List<(Int, Int)>()
  text = text_of(written)
  for start in from..=to {
    rest = text.strip_prefix(text_of(@cells[from..start])) else continue
    for end in start..=to {
      if rest.ends_with(text_of(@cells[end..to])) { ranges.push((start, end)) }
    }
  }

  // If the text only grows or only shrinks at its end, the change is there, but not in a reference.
  (replaced, shared) = (text_of(@cells[from..to]), min(to - from, written.size))
  is_at_end = text.starts_with(replaced) or replaced.starts_with(text)
  if is_at_end and not @is_inside_reference(from + shared) { return (from + shared, to) }

  ranges.min_by(((start, end)) => (end - start, @is_inside_reference(start), start))
    else panic("changing the whole range would do")
}

// A keyboard reports that `from..to` is now `written`, which may be mostly what it was.
fn Model.rewrite(edit self, from: Int, to: Int, take written: List<Cell>) {
  if (from, to) == (min(@anchor, @caret), max(@anchor, @caret)) {
    @replace(from, to, @fitting(from, to, written))
    return
  }

  if @is_inside_reference(from) and text_of(@cells[from..to]).starts_with(text_of(written)) {
    @replace(from + written.size, to, [])
    return
  }

  (start, end) = @smallest_change(from, to, written)
  var touched = @cells[start..end].map(cell => cell.reference)
  if written.size > to - from and @is_inside_reference(start) {
    touched.push(@cells[start].reference)
  }

  for was in from..to {
    if start <= was < end or touched.has(@cells[was].reference) { continue }
    at = if was < start { was - from } else { written.size - (to - was) }
    written[at].reference = @cells[was].reference
  }

  // A change that only adds at the end is typing. Any other goes in whole or not at all.
  if @fits(from, to, written) {
    @replace(from, to, written)
  } else if start == to {
    kept = @fitting(from, to, written)
    if kept.size == to - from { @select(to, to) } else { @replace(from, to, kept) }
  }
}

// The at sign starts a word, and its query may have two. The hash follows a space, and has one.
fn Model.is_opener(self, position: Int) -> Bool {
  before = text_of(@cells[..position])
  word = before.trim_end_chars(ascii_set("@#."))
  match @cells[position].character {
    '@' => not word.ends_with("a") and not word.ends_with("é") and not before.ends_with("@")
    '#' => before.is_empty() or before.ends_with(" ") or before.ends_with("\n")
    else => false
  }
}

fn Model.query_start(self) -> Int? {
  if @anchor != @caret { return none }
  for start in reverse 0..@caret {
    if not @is_opener(start) { continue }
    typed = text_of(@cells[start + 1..@caret])
    is_name = if @cells[start].character == '@' {
      typed.count(" ") <= 1 and not typed.starts_with(" ")
    } else {
      not typed.contains(" ") and not typed.contains(",")
    }

    is_plain = @cells[start..@caret].all(cell => cell.reference is none)
    is_open = is_name and is_plain and not typed.contains("\n") and not @cells[start].is_dismissed
    return if is_open { start } else { none }
  }

  none
}

fn Model.query(self) -> Query? {
  start = try @query_start()
  Query {
    trigger: @cells[start].character,
    text: text_of(@cells[start + 1..@caret]),
    start: @offset(start),
    end: @offset(@caret),
  }
}

fn Model.pieces(self) -> List<Piece<Int>> {
  var pieces = List<Piece<Int>>()
  for run in @cells.chunks_by(cell => cell.reference) {
    text = text_of(run)
    pieces.push(if run[0].reference is some(id) { :reference(text, id) } else { :text(text) })
  }

  pieces
}

fn replace_in_both(edit draft: Draft<Int>, edit model: Model, start: Int, end: Int, cells: [Cell]) {
  draft.replace(model.offset(start), model.offset(end), text_of(cells))
  model.rewrite(start, end, cells.map(cell => Cell { character: cell.character }))
}

fn type_in_both(edit draft: Draft<Int>, edit model: Model, keys: [Key]) {
  draft.insert(text_of(cells_of(keys)))
  (from, to) = (min(model.anchor, model.caret), max(model.anchor, model.caret))
  model.replace(from, to, model.fitting(from, to, cells_of(keys)))
}

fn act_in_both(edit draft: Draft<Int>, edit model: Model, action: Action, id: Int) {
  match action {
    :type_keys(keys) => type_in_both(edit draft, edit model, keys.first_items(4))
    :start_query(key) => type_in_both(edit draft, edit model, [:space, :at, key])
    :backspace => replace_in_both(edit draft, edit model, max(model.caret - 1, 0), model.caret, [])
    :replace(first, second, keys) => {
      (a, b) = (model.position(first), model.position(second))
      replace_in_both(edit draft, edit model, min(a, b), max(a, b), cells_of(keys.first_items(4)))
    }
    :correct(pick, key) => {
      start = min(model.position(pick), model.caret)
      var corrected = copy model.cells[start..model.caret]
      if not corrected.is_empty() { corrected[0].character = key.character }
      replace_in_both(edit draft, edit model, start, model.caret, corrected)
    }
    :rewrite(picks, keys) => {
      places = picks.map(pick => model.position(pick)).sorted()
      (start, from, to, end) = (places[0], places[1], places[2], places[3])
      written = model.cells[start..from] + cells_of(keys.first_items(2)) + model.cells[to..end]
      replace_in_both(edit draft, edit model, start, end, written)
    }
    :move_caret(pick) => {
      model.select(model.position(pick), model.position(pick))
      draft.move_caret(model.offset(model.caret))
    }
    :select(anchor, caret) => {
      model.select(model.position(anchor), model.position(caret))
      draft.select(model.offset(model.anchor), model.offset(model.caret))
    }
    :dismiss => {
      draft.dismiss()
      if model.query_start() is some(start) { model.cells[start].is_dismissed = true }
    }
    :accept(first, rest) => {
      label = cells_of([first] + rest.first_items(4), id)
      match model.query_start() {
        some(start) if model.fits(start, model.caret, label) => {
          draft.accept(text_of(label), id)
          model.replace(start, model.caret, label, is_acceptance: true)
        }
        some(_) => expect draft.accept(text_of(label), id) fails mentions.NoRoom {}
        none => expect draft.accept(text_of(label), id) fails mentions.NoQuery {}
      }
    }
    :press(pick, key) => {
      start = max(model.caret - Int(pick % 6), 0)
      written = match key {
        some(pressed) => model.cells[start..model.caret] + cells_of([pressed])
        none => copy model.cells[start..max(model.caret - 1, start)]
      }

      replace_in_both(edit draft, edit model, start, model.caret, written)
    }
    :end_step => {
      draft.end_step()
      model.is_in_row = false
    }
    :undo => {
      expect draft.undo() == not model.past.is_empty()
      if model.past.pop() is some(edits) { model.future.push(model.take_back(edits)) }
    }
    :redo => {
      expect draft.redo() == not model.future.is_empty()
      if model.future.pop() is some(edits) { model.past.push(model.take_back(edits)) }
    }
  }
}

fn expect_same(draft: Draft<Int>, model: Model) {
  expect draft.text == text_of(model.cells) and draft.pieces() == model.pieces()
  expect draft.anchor == model.offset(model.anchor) and draft.caret == model.offset(model.caret)
  expect draft.query() == model.query()
  expect draft.bytes_left() == model.max_bytes.map(limit => limit - text_of(model.cells).size)
  expect draft.can_undo() != model.past.is_empty() and draft.can_redo() != model.future.is_empty()
}

// Takes the actions in a new draft and a new model, which have to agree after each one.
fn after_actions(
  on_cut: OnCut,
  actions: [Action],
  max_steps: Size = 100,
  max_bytes: ByteCount? = none,
) -> (Draft<Int>, Model) {
  person = Trigger { character: '@', max_words: 2 }
  topic = Trigger { character: '#', boundary: :after_space, closers: "," }
  var draft = Draft<Int>.new([person, topic], on_cut, max_steps, max_bytes)
  var model = Model { on_cut, max_steps, max_bytes }
  for id, action in actions {
    act_in_both(edit draft, edit model, action, id)
    expect_same(draft, model)
  }

  (draft, model)
}

// Gives random actions two references and a dismissed query to work on.
const opening: List<Action> = [
  :start_query(:letter),
  :accept(:at, [:accent, :space, :letter]),
  :start_query(:accent),
  :dismiss,
  :start_query(:letter),
  :accept(:at, [:accent, :space, :letter]),
]

// A dismissal that's out of place only shows when the caret is after it.
fn expect_same_queries(edit draft: Draft<Int>, edit model: Model) {
  for position in 0..=model.cells.size {
    model.select(position, position)
    draft.move_caret(model.offset(position))
    expect draft.query() == model.query()
  }
}

test "a draft agrees with the model" (
  on_cut: OnCut,
  is_empty_at_first: Bool,
  actions: List<Action>,
) {
  var (draft, model) =
    after_actions(on_cut, if is_empty_at_first { actions } else { opening + actions })
  expect_same_queries(edit draft, edit model)
}

// Dismisses every query whose position is one that `picks` has a bit for.
fn dismiss_some(edit draft: Draft<Int>, edit model: Model, picks: u8) {
  for position in 0..model.cells.size {
    if model.cells[position].character != '@' or (picks >> (position % 8)) & 1 == 0 { continue }
    act_in_both(edit draft, edit model, :move_caret(u8.wrap(position + 1)), 0)
    act_in_both(edit draft, edit model, :dismiss, 0)
  }
}

test "undoing and redoing every step agrees with the model" (
  on_cut: OnCut,
  actions: List<Action>,
  dismissals: List<u8>,
) {
  var (draft, model) = after_actions(on_cut, opening + actions.first_items(20), each(3, 100))
  var turn = 0
  for action in [Action.undo, :redo, :undo] {
    for _ in 0..model.past.size + model.future.size {
      dismiss_some(edit draft, edit model, dismissals.get(turn) else 0)
      act_in_both(edit draft, edit model, action, 0)
      expect_same(draft, model)
      expect_same_queries(edit draft, edit model)
      turn += 1
    }
  }
}

// In " [@éé]é [@éé] @é", whose last query is dismissed, most changes have several readings.
const namesakes: List<Action> = [
  :start_query(:letter),
  :accept(:at, [:accent, :accent]),
  :type_keys([:accent]),
  :start_query(:letter),
  :accept(:at, [:accent, :accent]),
  :start_query(:accent),
  :dismiss,
]

test "every rewrite that drops or repeats part of its range agrees with the model" {
  (first_draft, first_model) = after_actions(each(OnCut.all), namesakes)
  cells = first_model.cells
  start = each(0..=cells.size)
  end = each(start..=cells.size)
  for head_end in start..=end {
    for tail_start in start..=end {
      var draft = copy first_draft, model = copy first_model
      written = cells[start..head_end] + cells[tail_start..end]
      replace_in_both(edit draft, edit model, start, end, written)
      expect draft.pieces() == model.pieces() and draft.caret == model.offset(model.caret)
      expect_same_queries(edit draft, edit model)
      dismiss_some(edit draft, edit model, 255)
      for action in [Action.undo, :redo] {
        act_in_both(edit draft, edit model, action, 0)
        expect_same(draft, model)
        expect_same_queries(edit draft, edit model)
      }
    }
  }
}

// The opening takes 16 bytes, so these limits are soon met.
type Limit = Int where 0 <= it <= 28

test "a draft with a limit agrees with the model" (
  on_cut: OnCut,
  limit: Limit,
  actions: List<Action>,
) {
  var (draft, model) = after_actions(on_cut, opening + actions, max_bytes: limit)
  for action in [Action.undo, :redo] {
    for _ in 0..model.past.size + model.future.size {
      expect_same_queries(edit draft, edit model)
      act_in_both(edit draft, edit model, action, 0)
      expect_same(draft, model)
    }
  }
}

test "every rewrite of a nearly full draft that adds too much agrees with the model" {
  (first_draft, first_model) = after_actions(each(OnCut.all), namesakes, max_bytes: 18 + each(0, 2))
  cells = first_model.cells
  from = each(0..=cells.size)
  to = each(from..=min(from + 2, cells.size))
  for start in [0, max(from - 1, 0), from] {
    for end in [to, min(to + 1, cells.size), cells.size] {
      var draft = copy first_draft, model = copy first_model
      written = cells[start..from] + cells_of([:accent, :at, :emoji, :accent]) + cells[to..end]
      replace_in_both(edit draft, edit model, start, end, written)
      for action in [Action.undo, :redo] {
        expect_same(draft, model)
        expect_same_queries(edit draft, edit model)
        act_in_both(edit draft, edit model, action, 0)
      }

      expect_same(draft, model)
    }
  }
}

test "typing gives the same draft by its new text" (
  on_cut: OnCut,
  actions: List<Action>,
  keys: List<Key>,
) {
  var (draft, model) = after_actions(on_cut, opening + actions)
  (start, end) = (min(model.anchor, model.caret), max(model.anchor, model.caret))
  head = text_of(model.cells[..start] + cells_of(keys))
  text = head + text_of(model.cells[end..])
  if text == draft.text { return }  // That's read as a caret move.

  var reported = copy draft
  reported.set_text(text, head.size)
  type_in_both(edit draft, edit model, keys)
  expect reported == draft
}

test "deleting gives the same draft by its new text" (
  on_cut: OnCut,
  actions: List<Action>,
  a: u8,
  b: u8,
) {
  var (draft, model) = after_actions(on_cut, opening + actions + [:move_caret(a)])
  (start, end) = (min(model.caret, model.position(b)), max(model.caret, model.position(b)))

  var reported = copy draft
  reported.set_text(text_of(model.cells[..start] + model.cells[end..]), model.offset(start))
  replace_in_both(edit draft, edit model, start, end, [])
  expect reported == draft
}

test "any new text is kept as given, if cuts leave plain text" (
  actions: List<Action>,
  head: List<Key>,
  tail: List<Key>,
  pick: u8,
) {
  var (draft, model) = after_actions(:to_text, opening + actions)
  cells = cells_of(head) + model.cells[model.position(pick)..] + cells_of(tail)
  caret = text_of(cells[..Int(pick) % (cells.size + 1)]).size
  draft.set_text(text_of(cells), caret)
  expect draft.text == text_of(cells) and draft.caret == caret
  expect draft.references.all(each => draft.text.slice(each.start, each.end()) == each.label)
}

fn expect_to_look_alike(draft: Draft<Int>, other: Draft<Int>) {
  expect draft.pieces() == other.pieces() and open_queries(draft) == open_queries(other)
  expect draft.anchor == other.anchor and draft.caret == other.caret
}

// This needs no model, and shares no rule with the package about what an edit did.
test "undo and redo give back all that I saw, whatever new text was reported" (
  on_cut: OnCut,
  actions: List<Action>,
  picks: [u8; 3],
  head: List<Key>,
  middle: List<Key>,
) {
  (before, model) = after_actions(on_cut, opening + actions + [:end_step])
  places = picks[..2].map(pick => model.position(pick)).sorted()
  cells = cells_of(head.first_items(1))
    + model.cells[..places[0]]
    + cells_of(middle)
    + model.cells[places[1]..]
  if text_of(cells) == before.text { return }

  var after = copy before
  after.set_text(text_of(cells), text_of(cells[..Int(picks[2]) % (cells.size + 1)]).size)

  var draft = copy after
  for _ in 0..2 {
    expect draft.undo()
    expect_to_look_alike(draft, before)
    expect draft.redo()
    expect_to_look_alike(draft, after)
  }
}
