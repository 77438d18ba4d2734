fn reference(start: Size, label: Str, value: Int) -> Reference<Int> {
  Reference { start, label, value }
}

test "a patch returns the one that takes it back, and that returns the first" {
  before = [reference(0, "@Al", 1), reference(4, "@Bo", 2), reference(8, "@Cy", 3)]
  var text = "@Al @Bo @Cy", references = copy before[..]
  patch = Patch {
    start: 4,
    end: 7,
    text: "@Zoë",
    first: 1,
    last: 2,
    references: [reference(4, "@Zoë", 4)],
  }

  back = patch.apply(edit text, edit references)
  expect text == "@Al @Zoë @Cy"
  expect references == [reference(0, "@Al", 1), reference(4, "@Zoë", 4), reference(10, "@Cy", 3)]
  expect back.apply(edit text, edit references) == patch
  expect text == "@Al @Bo @Cy" and references == before[..]
}

test "a reference that a patch cuts comes back whole" {
  var text = "@Ada", references: List<Reference<Int>> = [reference(0, "@Ada", 1)]
  patch = Patch<Int> { start: 2, end: 2, text: "x", first: 0, last: 1, references: [] }
  back = patch.apply(edit text, edit references)
  expect text == "@Axda" and references.is_empty()
  _ = back.apply(edit text, edit references)
  expect text == "@Ada" and references == [reference(0, "@Ada", 1)]
}
