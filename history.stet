// The steps that a draft can undo and redo.

import ./steps { Step }

pub type StepCount = Int where it >= 0

// In each list, the step that would be taken next is the last.
pub data History<Value: Owned> {
  max_steps: StepCount,
  past: Deque<Step<Value>> = Deque(),
  future: Deque<Step<Value>> = Deque(),
}

// Keeps the step that undoes a new edit.
pub fn History.record(edit self, take step: Step<Value>) {
  @future.clear()
  @past.push_back(step)
  if @past.size > @max_steps { _ = @past.pop_front() }
}

pub fn History.clear(edit self) {
  @past.clear()
  @future.clear()
}
