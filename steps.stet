// A step that can be undone or redone. Taking one gives the step that leads back.

import ./changes
import ./mentions
import ./messages { Reference, is_covered }
import ./patches { Patch }

// Leads from the message `source` to the message `target`.
pub data Step<Value: Owned> {
  patch: Patch<Value>,
  route: Route,
  source: Snapshot<Value>,
  target: Snapshot<Value>,

  // The anchor and the caret in each.
  source_selection: (Size, Size),
  target_selection: (Size, Size),
}

// A whole message, which only the proofs see. It's never made, so it takes no time or memory.
pub type Snapshot<Value: Owned> {
  text: ProofOnly<Text>,
  references: ProofOnly<List<Reference<Value>>>,
}

pub fn Snapshot.new(text: Str, references: [Reference<Value>]) -> Snapshot<Value> {
  claim result.shows(text, references)

  Snapshot { text: proof_only(text), references: proof_only(references) }
}

// This lets tests compare drafts.
Snapshot<Value: Owned> is Equal {
  fn equals(self, _other: Snapshot<Value>) -> Bool { true }
}

// What a step does to the dismissals. Those go by all of the edited range, while its patch leaves
// out what was only written back.
pub data Route {
  start: Size,  // Where the edited range starts.
  typed: Size,  // The size of the text that the edit wrote.
  here: Side,
  there: Side,
}

// The draft on one side of a step.
pub data Side {
  end: Size,  // Where the edited range ends.

  // A trigger in this range may have been written back in the other side's. Both are empty if the
  // edit could write nothing back.
  rewritten: (Size, Size) = (0, 0),

  // The dismissed triggers that the step didn't just leave in place, when it was last taken.
  dismissed: List<Size> = [],
} where rewritten.0 <= rewritten.1 <= end

// Takes the message from `here` to `there`, apart from its selection.
// allow(slow-guard): it goes through the references and the dismissals anyway.
pub fn Step.follow(
  take self,
  edit text: Text,
  edit references: List<Reference<Value>>,
  edit dismissed: List<Size>,
) -> Step<Value> {
  require @patch.can_apply(text, references) and dismissed.all(at => at < text.size)
  require @route.here.end <= text.size and @route.there.end <= text.size + @patch.growth()

  spec is_next = old @is_sound() and (old @source).shows(old text, old references)

  claim if is_next { (old @target).shows(text, references) and result.is_sound() }
  claim if is_next { messages.is_message(text, references) }
  claim if is_next and mentions.are_plain(old dismissed, old text, old references) {
    mentions.are_plain(dismissed, text, references)
  }

  claim result.reverses(old self)
  claim if is_next {
    (old self).carries(old dismissed, dismissed) and result.remembers(old dismissed, dismissed)
  }

  Step { patch, route, source, target, source_selection, target_selection } = take self
  before = copy route.here.rewritten_in(text)
  back = patch.apply(edit text, edit references)

  // A trigger that's left in place still goes, if a reference comes back around it.
  gone = dismissed.filter(at => route.moved(at) is not some(place) or is_covered(place, references))
  var carried = route.brought_back(dismissed, before, route.there.rewritten_in(text))
  carried.append(dismissed.filter_map(at => route.moved(at)))
  dismissed = mentions.without_covered(carried, 0, text.size, references)
  here = Side { ..route.there, dismissed: within(dismissed, route.start, route.there.end) }
  Step {
    patch: back,
    source: target,
    target: source,
    source_selection: target_selection,
    target_selection: source_selection,
    route: Route { ..route, here, there: Side { ..route.here, dismissed: gone } },
  }
}

// Makes a step that undoes a row of keys, or of backspaces, undo the next one too.
pub fn Step.join(edit self, take next: Step<Value>) {
  claim if (old self).is_continued_by(old next) { @is_sound() and @is_plain() }
  claim identical(@source, old next.source) and identical(@target, old @target)
  claim @patch.start == min(old @patch.start, old next.patch.start)
    and @patch.end == old next.patch.end
  claim @patch.text.size == old @patch.text.size + old next.patch.text.size
  claim @route.here == old next.route.here
  claim @source_selection == old next.source_selection
    and @target_selection == old @target_selection

  @patch.start = min(@patch.start, next.patch.start)
  @patch.end = next.patch.end
  @patch.text.insert(0, next.patch.text)
  @source = next.source
  @source_selection = next.source_selection
  @route.start = @patch.start
  @route.here = next.route.here
  @route.there.dismissed.append(next.route.there.dismissed)
}

pub fn within(positions: [Size], start: Size, end: Size) -> List<Size> {
  positions.filter(at => start <= at < end)
}

fn Side.rewritten_in(self, text: Str) -> [u8] {
  from text
  require @end <= text.size

  text.bytes[@rewritten.0..@rewritten.1]
}

// Where the step takes a position that's outside the edited range.
inline fn Route.moved(self, at: Size) -> Size? {
  if at < @start { at } else if at >= @here.end { @there.end + (at - @here.end) } else { none }
}

// The dismissed triggers that the step brings back or writes back. `before` and `after` are the two
// rewritten texts.
fn Route.brought_back(self, dismissed: [Size], before: [u8], after: [u8]) -> List<Size> {
  require after.size == @there.rewritten.1 - @there.rewritten.0
  claim every at in result {
    @there.dismissed.has(at) or any was in dismissed { @writes_back(was, at, before, after) }
  }

  claim @has_new_dismissals(result, dismissed, before, after)
  claim every at in @there.dismissed {
    result.has(at) or @is_typed_over(at, dismissed, before, after)
  }

  // Those that were dismissed there still are, unless one was written back and then typed over.
  var found = copy @there.dismissed
  for at in @here.dismissed.filter(each => not dismissed.has(each)) {
    places = @written_back(at, before, after)
    found.retain(place => not places.has(place))
  }

  for index, at in dismissed {
    invariant @has_new_dismissals(found, dismissed[..index], before, after)

    // A trigger may have two places. If the step brought its dismissal here, that only goes back to
    // where it came from, or it would spread with each undo and redo.
    places = @written_back(at, before, after)
    for done, place in places {
      invariant every each in places[..done] { found.has(each) or @here.dismissed.has(at) }

      if @there.dismissed.has(place) or not @here.dismissed.has(at) { found.push_unique(place) }
    }
  }

  found
}

// The places on the other side that could be the trigger at `at`, if the edit wrote it back.
fn Route.written_back(self, at: Size, before: [u8], after: [u8]) -> List<Size> {
  require after.size == @there.rewritten.1 - @there.rewritten.0
  claim every place in result { @writes_back(at, place, before, after) }
  claim every place in @there.rewritten.0..@there.rewritten.1 {
    if @writes_back(at, place, before, after) { result.has(place) }
  }

  (start, end) = @here.rewritten
  if not (start <= at < end) { return [] }
  places = changes.counterparts(before, 0, at - start, after, @typed)
  places.map(place => @there.rewritten.0 + place)
}

// The claims above are written in terms of these definitions, which are never compiled.

pub spec fn Snapshot.shows(self, text: [u8], references: [Reference<Value>]) -> Bool {
  @text.bytes == text and identical(@references, references)
}

pub spec fn Snapshot.size(self) -> Int { @text.size }

spec fn Snapshot.can_select(self, selection: (Size, Size)) -> Bool {
  @text.is_boundary(selection.0) and @text.is_boundary(selection.1)
}

// The step leads from one whole message to another, and its positions are valid for them.
pub spec fn Step.is_sound(self) -> Bool {
  opaque

  messages.is_message(@source.text.bytes, @source.references)
    and messages.is_message(@target.text.bytes, @target.references)
    and @patch.is_valid_for(@source.text.bytes, @source.references)
    and @patch.turns_text(@source.text.bytes, @target.text.bytes)
    and @patch.turns_references(@source.references, @target.references)
    and @source.can_select(@source_selection)
    and @target.can_select(@target_selection)
    and @route.here.is_valid_for(@route.start, @source.text.bytes)
    and @route.there.is_valid_for(@route.start, @target.text.bytes)
    and @source.text.size - @route.here.end == @target.text.size - @route.there.end
}

pub spec fn Side.is_valid_for(self, start: Int, text: [u8]) -> Bool {
  start <= @end <= text.size and every at in @dismissed { at < text.size }
}

pub spec fn Step.source_caret(self) -> Size { @source_selection.1 }

// It goes between the same two messages and selections as `other`, the other way.
pub spec fn Step.reverses(self, other: Step<Value>) -> Bool {
  identical(@source, other.target)
    and identical(@target, other.source)
    and @source_selection == other.target_selection
    and @target_selection == other.source_selection
}

// It only replaces plain text, and writes nothing back.
pub spec fn Step.is_plain(self) -> Bool {
  @patch.first == @patch.last
    and @patch.references.size == 0
    and @route.start == @patch.start
    and @route.here.end == @patch.end
    and (every at in @route.there.dismissed { @route.start <= at < @route.there.end })
    and every index in 0..@patch.first {
      index < @source.references.size
        and @source.references[index].start + @source.references[index].label.size <= @patch.start
    }
}

// Both undo keys, or both undo backspaces, and `next` began where this one ended.
pub spec fn Step.is_continued_by(self, next: Step<Value>) -> Bool {
  @is_sound()
    and @is_plain()
    and next.is_sound()
    and next.is_plain()
    and @source.is_same(next.target)
    and @patch.end == next.patch.start + next.patch.text.size
    and ((@patch.text.size == 0 and next.patch.text.size == 0)
      or (@patch.start == @patch.end and next.patch.start == next.patch.end))
}

pub spec fn Snapshot.is_same(self, other: Snapshot<Value>) -> Bool {
  @shows(other.text.bytes, other.references)
}

// The step takes the trigger at `was` to `at`, by writing it back.
spec fn Route.writes_back(self, was: Int, at: Int, before: [u8], after: [u8]) -> Bool {
  @here.rewritten.0 <= was < @here.rewritten.1
    and changes.is_counterpart(
      before,
      0,
      was - @here.rewritten.0,
      after,
      @typed,
      at - @there.rewritten.0,
    )
}

// The step leaves the trigger at `was` in place, which is `at` on the other side.
pub spec fn Route.leaves(self, was: Int, at: Int) -> Bool {
  if was < @start { at == was } else { was >= @here.end and at == was + @there.end - @here.end }
}

// `found` has each place that the step writes a trigger back to, if it was dismissed since.
spec fn Route.has_new_dismissals(
  self,
  found: [Size],
  dismissed: [Size],
  before: [u8],
  after: [u8],
) -> Bool {
  every was in dismissed {
    every at in @there.rewritten.0..@there.rewritten.1 {
      if not @here.dismissed.has(was) and @writes_back(was, at, before, after) { found.has(at) }
    }
  }
}

// The step wrote the dismissed trigger at `at` back, and another has been typed over it since.
spec fn Route.is_typed_over(self, at: Int, dismissed: [Size], before: [u8], after: [u8]) -> Bool {
  any was in @here.dismissed {
    not dismissed.has(was) and @writes_back(was, at, before, after)
  }
}

// Taking the step with `earlier` dismissed leaves just `later` dismissed.
pub spec fn Step.carries(self, earlier: [Size], later: [Size]) -> Bool {
  before = @source.text.bytes[@route.here.rewritten.0..@route.here.rewritten.1]
  after = @target.text.bytes[@route.there.rewritten.0..@route.there.rewritten.1]
  (every at in later {
    @route.there.dismissed.has(at) or any was in earlier {
      @route.leaves(was, at) or @route.writes_back(was, at, before, after)
    }
  })
    and every at in 0..@target.text.size {
      is_kept = any was in earlier {
        @route.leaves(was, at)
          or (@route.writes_back(was, at, before, after) and not @route.here.dismissed.has(was))
      }

      is_back =
        @route.there.dismissed.has(at) and not @route.is_typed_over(at, earlier, before, after)
      is_plain = every each in @target.references { not each.covers(at) }
      if is_plain and (is_kept or is_back) { later.has(at) }
    }
}

// The step was made as `earlier` became `later`, and has what it needs to give `earlier` back.
pub spec fn Step.remembers(self, earlier: [Size], later: [Size]) -> Bool {
  @route.lists_only(earlier, later) and every was in earlier { @route.gives_back(was, later) }
}

pub spec fn Route.lists_only(self, earlier: [Size], later: [Size]) -> Bool {
  (every at in @here.dismissed { later.has(at) })
    and every at in @there.dismissed { earlier.has(at) }
}

pub spec fn Route.gives_back(self, was: Size, later: [Size]) -> Bool {
  @there.dismissed.has(was) or any at in later { @leaves(at, was) }
}
