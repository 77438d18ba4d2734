// The steps that a draft can undo and redo.

import ./messages { Reference }
import ./steps { Step }

pub type StepCount = Int where it >= 0

// An edit that only adds a character at the caret, or removes the one before it.
pub type Stroke = space | other_key | backspace

// Typing comes back a word at a time, with the whitespace that follows it.
table is_same_step(earlier: Stroke, later: Stroke) -> Bool {
  :other_key | :other_key or :space => true
  :space     | :space               => true
  :backspace | :backspace           => true
  _          | _                    => false
}

// In each list, the step that would be taken next is the last.
pub data History<Value: Owned> {
  max_steps: StepCount,
  past: Deque<Step<Value>> = Deque(),
  future: Deque<Step<Value>> = Deque(),
  row: Stroke? = none,  // The latest edit, if the next one may still join its step.
}

// Keeps the step that undoes a new edit.
pub fn History.record(edit self, take step: Step<Value>, stroke: Stroke?) {
  claim if (old self).can_record(old step, stroke) {
    are_linked(@past.items()) and @is_row_at((old step).source_caret())
  }

  claim @future.size == 0 and @max_steps == old @max_steps
  claim if old @past.size <= @max_steps { @past.size <= @max_steps }
  claim if old @past.size <= @max_steps and @max_steps > 0 {
    @past.size > 0
      and identical(@latest().source, old step.source)
      and @latest().source_selection == old step.source_selection
      and @latest().route.here == old step.route.here
      and ((@has_pushed(old self) and identical(@latest(), old step)) or @has_joined(old self))
  }

  is_in_row = @row is some(earlier) and stroke is some(later) and is_same_step(earlier, later)
  @row = stroke
  @future.clear()
  if is_in_row and edit @past.last() is some(latest) {
    latest.join(step)
    return
  }

  @past.push_back(step)
  if @past.size > @max_steps { _ = @past.pop_front() }
}

pub fn History.clear(edit self) {
  @past.clear()
  @future.clear()
  @row = none
}

// The claims above are written in terms of these definitions, which are never compiled.

// Each step leads to the message that the one before it in the list starts from.
pub spec fn are_linked<Value: Owned>(steps: [Step<Value>]) -> Bool {
  (every step in steps { step.is_sound() })
    and every index in 1..steps.size { steps[index - 1].source.is_same(steps[index].target) }
}

// The steps can be taken one after another, from this message.
pub spec fn lead_from<Value: Owned>(
  steps: [Step<Value>],
  text: [u8],
  references: [Reference<Value>],
) -> Bool {
  are_linked(steps) and (steps.size == 0 or steps[steps.size - 1].source.shows(text, references))
}

// If a row is going on, the latest step undoes it, and it ended at the caret.
pub spec fn History.is_row_at(self, caret: Int) -> Bool {
  @past.size == 0 or undoes(@latest(), @row, caret)
}

pub spec fn undoes<Value: Owned>(step: Step<Value>, row: Stroke?, caret: Int) -> Bool {
  stroke = row else return true
  step.is_plain()
    and step.patch.end == caret
    and if stroke is :backspace { step.patch.start == caret } else { step.patch.text.size == 0 }
}

// `step` leads back to where the history is.
pub spec fn History.can_record(self, step: Step<Value>, stroke: Stroke?) -> Bool {
  are_linked(@past.items())
    and (@past.size == 0 or @latest().source.is_same(step.target))
    and step.is_sound()
    and undoes(step, stroke, step.source_caret())
    and (stroke is none or @is_row_at(step.patch.start + step.patch.text.size))
}

pub spec fn History.latest(self) -> Step<Value> {
  require @past.size > 0

  @past.items()[@past.size - 1]
}

pub spec fn History.has_same_steps(self, before: History<Value>) -> Bool {
  identical(@past, before.past) and identical(@future, before.future)
}

// There's a new step, and the oldest was only dropped if there was no room for it.
pub spec fn History.has_pushed(self, before: History<Value>) -> Bool {
  @past.size > 0
    and @past.size == min(before.past.size + 1, @max_steps)
    and identical(
      @past.items()[..@past.size - 1],
      before.past.items()[before.past.size + 1 - @past.size..],
    )
}

// An edit has joined a row's step, which still leads back to where the row began.
pub spec fn History.has_joined(self, before: History<Value>) -> Bool {
  before.row is not none
    and 0 < @past.size == before.past.size
    and identical(@past.items()[..@past.size - 1], before.past.items()[..@past.size - 1])
    and identical(@latest().target, before.latest().target)
    and @latest().target_selection == before.latest().target_selection
}
