// Makes the step that undoes an edit.

part of mentions

// What a step needs from the draft as it was before the edit that it undoes.
data WayBack<Value: Owned> { route: Route, message: Snapshot<Value>, selection: (Size, Size) }

fn Draft.way_back(self, planned: Edit) -> WayBack<Value> {
  require planned.end <= @text.size

  WayBack {
    route: Route.undoing(planned, @dismissed, @text, @selection()),
    message: Snapshot.new(@text, @references),
    selection: (@anchor, @caret),
  }
}

// Returns the step that undoes the edit, given the draft's fields as they are after it. `patch`
// takes the message back.
fn WayBack.step(
  take self,
  take patch: Patch<Value>,
  text: Str,
  references: [Reference<Value>],
  dismissed: [Size],
  caret: Size,
) -> Step<Value> {
  var route = take @route
  route.set_here(dismissed)
  Step {
    patch,
    route,
    source: Snapshot.new(text, references),
    target: @message,
    source_selection: (caret, caret),
    target_selection: @selection,
  }
}

// Returns which key or backspace the edit is, if it has just the effect of one.
fn Draft.stroke(self, planned: Edit) -> Stroke? {
  require planned.has_valid_ranges(@text)
  claim if result is some(stroke) {
    replaced = @text.bytes[planned.start..planned.end]
    planned.reported == (planned.start, planned.end)
      and @anchor == planned.end
      and @caret == planned.end
      and planned.caret == planned.start + planned.written.size
      and replaced.size != planned.written.size
      and @text.is_boundary(planned.start + min(replaced.size, planned.written.size))
      and planned.written.is_boundary(min(replaced.size, planned.written.size))
      and (if stroke is :backspace {
        replaced.starts_with(planned.written.bytes)
      } else {
        planned.written.bytes.starts_with(replaced)
      })
      and every each in @references { not each.overlaps(planned.start + planned.head, planned.end) }
  }

  Edit { start, end, written, reported, caret, head, .. } = planned
  if reported != (start, end) { return none }  // It's an acceptance, or it cuts a reference.
  if @selection() != (end, end) or caret != start + written.size { return none }

  (first, last) = @overlapping(start + head, end)
  if first < last { return none }

  replaced = @text[start..end]
  if changes.added_character(replaced, written) is some(key) {
    return if key.is_space() { :space } else { :other_key }
  }

  if changes.added_character(written, replaced) is none { none } else { :backspace }
}

// The claims about steps are written in terms of these definitions, which are never compiled.

// A call makes a step just if it changes the message.
internal spec fn Draft.has_recorded(self, before: Draft<Value>) -> Bool {
  if @has_same_message(before) {
    @history.has_same_steps(before.history)
  } else {
    @has_made_step(before)
  }
}

// Nothing can be redone, and the latest step leads back to `before`, or to the start of its row.
spec fn Draft.has_made_step(self, before: Draft<Value>) -> Bool {
  if @history.future.size > 0 { return false }
  if @history.past.size == 0 { return @history.max_steps == 0 }
  step = @history.latest()
  step.source_selection == (@anchor, @caret)
    and (@history.has_joined(before.history)
      or (@history.has_pushed(before.history)
        and before.is_after(step)
        and @can_dismiss_again(before, step.route)))
}

// The route has what it needs to give back each trigger that was dismissed in `before`.
spec fn Draft.can_dismiss_again(self, before: Draft<Value>, route: Route) -> Bool {
  route.lists_only(before.dismissed, @dismissed) and every was in before.dismissed {
    if rules.char_at(before.text, was) is not none { route.gives_back(was, @dismissed) }
  }
}

// The edit writes back in place each dismissed trigger that's before `stop`, and `later` has those.
// That's why the step of a key or a backspace may leave out what the keyboard wrote back with it.
spec fn Draft.keeps_dismissals_before(self, stop: Int, planned: Edit, later: [Size]) -> Bool {
  Edit { start, end, written, .. } = planned
  every was in @dismissed {
    if start <= was < stop and rules.char_at(@text, was) is not none {
      rules.char_at(written, was - start) == rules.char_at(@text, was)
        and @writes_back(was, start, end, written, was - start)
        and later.has(was)
    }
  }
}

// The message and the selection are those that the step leads to.
spec fn Draft.is_after(self, step: Step<Value>) -> Bool {
  step.target.shows(@text.bytes, @references) and step.target_selection == (@anchor, @caret)
}

// The last of the steps `ahead` was taken, and the step that leads back was added to those
// `behind`.
spec fn Draft.has_followed(
  self,
  before: Draft<Value>,
  ahead: ([Step<Value>], [Step<Value>]),
  behind: ([Step<Value>], [Step<Value>]),
) -> Bool {
  step = ahead.0.last() else return false
  back = behind.1.last() else return false
  identical(ahead.1, ahead.0[..ahead.0.size - 1])
    and identical(behind.0, behind.1[..behind.1.size - 1])
    and @is_after(step)
    and back.reverses(step)
    and step.carries(before.dismissed, @dismissed)
    and back.route.remembers(before.dismissed, @dismissed)
    and @history.row is none
}

// Its oldest step leads to the message of `first`, which is its own if it has no steps.
internal spec fn Draft.began_as(self, first: Draft<Value>) -> Bool {
  oldest = @past().first() else return @has_same_message(first)
  oldest.target.shows(first.text.bytes, first.references)
}

internal spec fn Draft.max_steps(self) -> Int { @history.max_steps }

internal spec fn Draft.past(self) -> [Step<Value>] { @history.past.items() }

internal spec fn Draft.future(self) -> [Step<Value>] { @history.future.items() }
