// The steps that a draft can undo and redo.

import ./steps { Step }

pub type StepCount = Int where it >= 0

// An edit that only adds a character at the caret, or removes the one before it.
pub type Stroke = space | other_key | backspace

// Typing comes back a word at a time, with the whitespace that follows it.
table is_same_step(earlier: Stroke, later: Stroke) -> Bool {
  :other_key | :other_key or :space => true
  :space     | :space               => true
  :backspace | :backspace           => true
  _          | _                    => false
}

// In each list, the step that would be taken next is the last.
pub data History<Value: Owned> {
  max_steps: StepCount,
  past: Deque<Step<Value>> = Deque(),
  future: Deque<Step<Value>> = Deque(),
  row: Stroke? = none,  // The latest edit, if the next one may still join its step.
}

// Keeps the step that undoes a new edit.
pub fn History.record(edit self, take step: Step<Value>, stroke: Stroke?) {
  is_in_row = @row is some(earlier) and stroke is some(later) and is_same_step(earlier, later)
  @row = stroke
  @future.clear()
  if is_in_row and edit @past.last() is some(latest) {
    latest.join(step)
    return
  }

  @past.push_back(step)
  if @past.size > @max_steps { _ = @past.pop_front() }
}

pub fn History.clear(edit self) {
  @past.clear()
  @future.clear()
  @row = none
}
