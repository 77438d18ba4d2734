// A step that can be undone or redone. Taking one gives the step that leads back.

import ./changes
import ./mentions { Reference, is_covered }
import ./patches { Patch }

pub data Step<Value: Owned> { patch: Patch<Value>, route: Route }

// What a step does to the selection and the dismissals. Those go by all of the edited range, while
// its patch leaves out what was only written back.
pub data Route {
  start: Size,  // Where the edited range starts.
  typed: Size,  // The size of the text that the edit wrote.
  here: Side,
  there: Side,
}

// The draft on one side of a step.
pub data Side {
  end: Size,  // Where the edited range ends.
  anchor: Size,
  caret: Size,

  // A trigger in this range may have been written back in the other side's. Both are empty if the
  // edit could write nothing back.
  rewritten: (Size, Size) = (0, 0),

  // The dismissed triggers that the step didn't just leave in place, when it was last taken.
  dismissed: List<Size> = [],
}

// Takes the message from `here` to `there`, apart from its selection.
pub fn Step.follow(
  take self,
  edit text: Text,
  edit references: List<Reference<Value>>,
  edit dismissed: List<Size>,
) -> Step<Value> {
  Step { patch, route } = take self
  before: Text = route.here.rewritten_in(text)
  back = patch.apply(edit text, edit references)

  // A trigger that's left in place still goes, if a reference comes back around it.
  gone = dismissed.filter(at => route.moved(at) is not some(place) or is_covered(place, references))
  carried = route.carried(dismissed, before, route.there.rewritten_in(text))
  dismissed = mentions.without_covered(carried, 0, text.size, references)
  here = Side { ..route.there, dismissed: within(dismissed, route.start, route.there.end) }
  Step {
    patch: back,
    route: Route { ..route, here, there: Side { ..route.here, dismissed: gone } },
  }
}

// Makes a step that undoes a row of keys, or of backspaces, undo the next one too.
pub fn Step.join(edit self, take next: Step<Value>) {
  @patch.start = min(@patch.start, next.patch.start)
  @patch.end = next.patch.end
  @patch.text.insert(0, next.patch.text)
  @route.start = @patch.start
  @route.here = next.route.here
  @route.there.dismissed.append(next.route.there.dismissed)
}

pub fn within(positions: [Size], start: Size, end: Size) -> List<Size> {
  positions.filter(at => start <= at < end)
}

fn Side.rewritten_in(self, text: Str) -> Str {
  from text

  text[@rewritten.0..@rewritten.1]
}

// Where the step takes a position that's outside the edited range.
fn Route.moved(self, at: Size) -> Size? {
  if at < @start { at } else if at >= @here.end { @there.end + (at - @here.end) } else { none }
}

// Which triggers are dismissed after the step. `before` and `after` are the two rewritten texts.
fn Route.carried(self, dismissed: [Size], before: Str, after: Str) -> List<Size> {
  // Those that were dismissed there still are, unless one was written back and then typed over.
  var carried = copy @there.dismissed
  for at in @here.dismissed.filter(each => not dismissed.has(each)) {
    places = @written_back(at, before, after)
    carried.retain(place => not places.has(place))
  }

  for at in dismissed {
    if @moved(at) is some(place) {
      carried.push(place)
      continue
    }

    // A trigger may have two places. If the step brought its dismissal here, that only goes back to
    // where it came from, or it would spread with each undo and redo.
    is_new = not @here.dismissed.has(at)
    for place in @written_back(at, before, after) {
      if is_new or @there.dismissed.has(place) { carried.push_unique(place) }
    }
  }

  carried
}

// The places on the other side that could be the trigger at `at`, if the edit wrote it back.
fn Route.written_back(self, at: Size, before: Str, after: Str) -> List<Size> {
  (start, end) = @here.rewritten
  if not (start <= at < end) { return [] }
  changes.counterparts(before, 0, at - start, after, @typed)
    .map(place => @there.rewritten.0 + place)
}
