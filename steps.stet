// A step that can be undone or redone. Taking one gives the step that leads back.

import ./dismissals { Route }
import ./messages { Reference }
import ./patches { Patch }

// Leads from the message `source` to the message `target`.
pub data Step<Value: Owned> {
  patch: Patch<Value>,
  route: Route,
  source: Snapshot<Value>,
  target: Snapshot<Value>,

  // The anchor and the caret in each.
  source_selection: (Size, Size),
  target_selection: (Size, Size),
}

// A whole message, which only the proofs see. It's never made, so it takes no time or memory.
pub type Snapshot<Value: Owned> {
  text: ProofOnly<Text>,
  references: ProofOnly<List<Reference<Value>>>,
}

pub fn Snapshot.new(text: Str, references: [Reference<Value>]) -> Snapshot<Value> {
  claim result.shows(text, references)

  Snapshot { text: proof_only(text), references: proof_only(references) }
}

// This lets tests compare drafts.
Snapshot<Value: Owned> is Equal {
  fn equals(self, _other: Snapshot<Value>) -> Bool { true }
}

// Takes the message from `here` to `there`, apart from its selection.
// allow(slow-guard): it goes through the references and the dismissals anyway.
pub fn Step.follow(
  take self,
  edit text: Text,
  edit references: List<Reference<Value>>,
  edit dismissed: List<Size>,
) -> Step<Value> {
  require @patch.can_apply(text, references) and dismissed.all(at => at < text.size)
  require @route.here.end <= text.size and @route.there.end <= text.size + @patch.growth()

  spec is_next = old @is_sound() and (old @source).shows(old text, old references)

  claim if is_next { (old @target).shows(text, references) and result.is_sound() }
  claim if is_next { messages.is_message(text, references) }
  claim if is_next and dismissals.are_plain(old dismissed, old text, old references) {
    dismissals.are_plain(dismissed, text, references)
  }

  claim result.reverses(old self)
  claim if is_next {
    (old self).carries(old dismissed, dismissed)
      and result.route.remembers(old dismissed, dismissed)
  }

  Step { patch, route, source, target, source_selection, target_selection } = take self
  before = copy route.here.rewritten_in(text)
  back = patch.apply(edit text, edit references)
  Step {
    patch: back,
    route: route.follow(edit dismissed, before, text, references),
    source: target,
    target: source,
    source_selection: target_selection,
    target_selection: source_selection,
  }
}

// Makes a step that undoes a row of keys, or of backspaces, undo the next one too.
pub fn Step.join(edit self, take next: Step<Value>) {
  claim if (old self).is_continued_by(old next) { @is_sound() and @is_plain() }
  claim identical(@source, old next.source) and identical(@target, old @target)
  claim @patch.start == min(old @patch.start, old next.patch.start)
    and @patch.end == old next.patch.end
  claim @patch.text.size == old @patch.text.size + old next.patch.text.size
  claim @route.here == old next.route.here
  claim @source_selection == old next.source_selection
    and @target_selection == old @target_selection

  @patch.start = min(@patch.start, next.patch.start)
  @patch.end = next.patch.end
  @patch.text.insert(0, next.patch.text)
  @source = next.source
  @source_selection = next.source_selection
  @route.join(next.route, @patch.start)
}

// The claims above are written in terms of these definitions, which are never compiled.

pub spec fn Snapshot.shows(self, text: [u8], references: [Reference<Value>]) -> Bool {
  @text.bytes == text and identical(@references, references)
}

pub spec fn Snapshot.size(self) -> Int { @text.size }

spec fn Snapshot.can_select(self, selection: (Size, Size)) -> Bool {
  @text.is_boundary(selection.0) and @text.is_boundary(selection.1)
}

// The step leads from one whole message to another, and its positions are valid for them.
pub spec fn Step.is_sound(self) -> Bool {
  opaque

  messages.is_message(@source.text.bytes, @source.references)
    and messages.is_message(@target.text.bytes, @target.references)
    and @patch.is_valid_for(@source.text.bytes, @source.references)
    and @patch.turns_text(@source.text.bytes, @target.text.bytes)
    and @patch.turns_references(@source.references, @target.references)
    and @source.can_select(@source_selection)
    and @target.can_select(@target_selection)
    and @route.here.is_valid_for(@route.start, @source.text.bytes)
    and @route.there.is_valid_for(@route.start, @target.text.bytes)
    and @source.text.size - @route.here.end == @target.text.size - @route.there.end
}

pub spec fn Step.source_caret(self) -> Size { @source_selection.1 }

// It goes between the same two messages and selections as `other`, the other way.
pub spec fn Step.reverses(self, other: Step<Value>) -> Bool {
  identical(@source, other.target)
    and identical(@target, other.source)
    and @source_selection == other.target_selection
    and @target_selection == other.source_selection
}

// It only replaces plain text, and writes nothing back.
pub spec fn Step.is_plain(self) -> Bool {
  @patch.first == @patch.last
    and @patch.references.size == 0
    and @route.start == @patch.start
    and @route.here.end == @patch.end
    and (every at in @route.there.dismissed { @route.start <= at < @route.there.end })
    and every index in 0..@patch.first {
      index < @source.references.size
        and @source.references[index].start + @source.references[index].label.size <= @patch.start
    }
}

// Both undo keys, or both undo backspaces, and `next` began where this one ended.
pub spec fn Step.is_continued_by(self, next: Step<Value>) -> Bool {
  @is_sound()
    and @is_plain()
    and next.is_sound()
    and next.is_plain()
    and @source.is_same(next.target)
    and @patch.end == next.patch.start + next.patch.text.size
    and ((@patch.text.size == 0 and next.patch.text.size == 0)
      or (@patch.start == @patch.end and next.patch.start == next.patch.end))
}

pub spec fn Snapshot.is_same(self, other: Snapshot<Value>) -> Bool {
  @shows(other.text.bytes, other.references)
}

// Taking the step with `earlier` dismissed leaves just `later` dismissed.
pub spec fn Step.carries(self, earlier: [Size], later: [Size]) -> Bool {
  before = @source.text.bytes[@route.here.rewritten.0..@route.here.rewritten.1]
  @route.carries(earlier, later, before, @target.text.bytes, @target.references)
}
