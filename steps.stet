// A step that can be undone or redone. Taking one gives the step that leads back.

import ./mentions { Reference }
import ./patches { Patch }

// The draft on one side of a step.
pub data Side {
  end: Size,  // Where the edited range ends.
  anchor: Size,
  caret: Size,
}

pub data Step<Value: Owned> {
  patch: Patch<Value>,
  start: Size,  // Where the edited range starts. The patch leaves out what was only written back.
  here: Side,
  there: Side,
}

// Takes the message from `here` to `there`, apart from its selection.
pub fn Step.follow(
  take self,
  edit text: Text,
  edit references: List<Reference<Value>>,
  edit dismissed: List<Size>,
) -> Step<Value> {
  moved = dismissed.filter_map(at => @moved(at))
  Step { patch, start, here, there } = take self
  back = patch.apply(edit text, edit references)
  dismissed = moved.filter(at => not mentions.is_covered(at, references))
  Step { patch: back, start, here: there, there: here }
}

// Where the step takes a position that's outside the edited range.
fn Step.moved(self, at: Size) -> Size? {
  if at < @start { at } else if at >= @here.end { @there.end + (at - @here.end) } else { none }
}
