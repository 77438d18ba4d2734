// The program that importer.sh releases. It isn't a .stet file, since it can't be built from here.
import local/mentions { Draft, Trigger }

// The package mustn't need to compare a value, or to copy one outside `pieces`.
data Person { name: Text, score: F64, tags: Map<Text, Int>, reports: List<Person> }
unique type Ticket { id: Int }

const megabyte = 1_000_000
const label: Text = "@Bo"

// How many labels fit in a megabyte. They leave one byte.
const most_labels = megabyte / label.size

data Mismatch { what: Text, actual: Text, expected: Text }

fn check<T: Equal + Shown>(what: Str, actual: T, expected: T) {
  if actual != expected {
    fail Mismatch { what, actual: "{actual}", expected: "{expected}" }
  }
}

fn every_call_takes_a_value_that_cant_be_compared() {
  var draft = Draft<Person>.new([Trigger { character: '@', max_words: 3 }], :to_text)
  draft.insert("hi @a")
  draft.accept("@Ada", Person { name: "Ada", score: 1.0, tags: Map(), reports: [] })
  draft.set_text("hi @Ada @", 9)
  draft.dismiss()
  draft.select(0, 1)
  draft.move_caret(0)
  draft.replace(0, 1, "H")
  draft.load(draft.pieces())
  check("the text after every kind of call", draft.text[..], "Hi @Ada @")
  check("the references after every kind of call", draft.references.size, 1)
}

fn accept_a_value_that_cant_be_copied(edit draft: Draft<Ticket>) {
  draft.insert("@")
  draft.accept(label, Ticket { id: 1 })
  check("the text after accepting a ticket", draft.text, label)
  check("the references after accepting a ticket", draft.references.size, 1)
}

// Looking back from each trigger in this line would take many minutes.
fn find_the_query_in_a_long_line(edit draft: Draft<Ticket>) {
  draft.set_text("a{"#@".repeat((megabyte - "a @b".size) / 2)} @b", megabyte)
  check("the size of the long line", draft.text.size, megabyte)
  check("the start of its query", draft.query()?.start else -1, megabyte - "@b".size)
}

// A keyboard writes all of the line again, with a key after the reference at its end.
fn rewrite_the_long_line(edit draft: Draft<Ticket>) {
  start = megabyte - "@b".size
  draft.accept(label, Ticket { id: 2 })
  draft.replace(0, draft.text.size, "{draft.text},")
  check("the size of the rewritten line", draft.text.size, start + "{label},".size)
  check("the start of the reference that it keeps", draft.references.last()?.start else -1, start)
}

// A draft keeps 100 steps. Here 99 each add two letters, and the last removes the reference.
fn undo_and_redo_every_step_that_is_kept(edit draft: Draft<Ticket>) {
  size_before = draft.text.size
  size_after = size_before + 99 * "ab".size - label.size
  inside_label = size_before - "Bo,".size
  for _ in 0..99 { draft.replace(0, draft.text.size, "{draft.text}ab") }
  draft.replace(inside_label, inside_label + 1, "")
  check("the size after 100 steps", draft.text.size, size_after)
  check("the references after 100 steps", draft.references.size, 0)

  while draft.undo() {}
  check("the size after undoing them", draft.text.size, size_before)
  check("the ticket that undo brings back", last_id(draft), 2)

  while draft.redo() {}
  check("the size after redoing them", draft.text.size, size_after)
  check("the references after redoing them", draft.references.size, 0)
}

// Each ticket's id is its index.
fn load_more_than_fits(edit draft: Draft<Ticket>) {
  draft.load(List.filled_by(400_000, id => :reference(label, Ticket { id })))
  check("the references that a long load keeps", draft.references.size, most_labels)
  check("the room that it leaves", draft.bytes_left() else -1, 1)
}

fn corrections_that_dont_fit_change_nothing(edit draft: Draft<Ticket>) {
  draft.replace(0, draft.text.size, "{"Oh ".repeat(400_000)}{draft.text}")
  draft.set_text("{"é".repeat(600_000)}{label}", 0)
  check("the start of the text after corrections that don't fit", draft.text[..4], "@Bo@")
  check("the references after those", draft.references.size, most_labels)
  check("the caret after those", draft.caret, most_labels * label.size)
}

fn a_completion_is_cut_to_the_byte_that_is_left(edit draft: Draft<Ticket>) {
  draft.replace(0, draft.text.size, "{draft.text}!{draft.text}")
  check("the end of the text after a long completion", draft.text.last_bytes(4), "@Bo!")
  check("the references after it", draft.references.size, most_labels)
  check("the caret after it", draft.caret, megabyte)
}

fn corrections_that_fit_go_in_whole(edit draft: Draft<Ticket>) {
  kept = most_labels - 1
  draft.replace(0, draft.text.size, label.repeat(kept))
  check("the last ticket after a rewrite that drops one", last_id(draft), kept - 1)

  contents = "{"é".repeat((megabyte - label.size) / "é".size)}{label}"
  draft.set_text(contents, 0)
  check("the size after new contents that fit", draft.text.size, contents.size)
  check("the references that those keep, which is the last", draft.references.size, 1)
}

// The query takes the place of a letter and a label, and leaves room for a label of five bytes.
fn only_a_label_that_fits_is_accepted(edit draft: Draft<Ticket>) {
  draft.replace(draft.text.size - "é{label}".size, draft.text.size, " @")
  var refusal = ""
  draft.accept("@{"x".repeat(2 * megabyte)}", Ticket { id: 3 }) catch e { refusal = "{e}" }
  check("the refusal of a long label", refusal[..], "the message has no room for that label")

  draft.accept("@xxxx", Ticket { id: 4 })
  check("the end of the text after a label that just fits", draft.text.last_bytes(6), " @xxxx")
  check("the references after that label", draft.references.size, 1)
}

// The character takes three bytes, so one byte of the megabyte can't be used.
fn a_paste_is_cut_to_whole_characters(edit draft: Draft<Ticket>) {
  draft.select(0, draft.text.size)
  draft.insert("好".repeat(2 * megabyte))
  check("the size after a long paste", draft.text.size, megabyte - 1)
  check("the room that the paste leaves", draft.bytes_left() else -1, 1)
}

fn last_id(draft: Draft<Ticket>) -> Int { draft.references.last()?.value.id else -1 }

// Each check on a draft starts from what the one before it left.
fn run_checks() {
  every_call_takes_a_value_that_cant_be_compared()

  var unlimited = Draft<Ticket>.new([Trigger { character: '@' }, Trigger { character: '#' }])
  accept_a_value_that_cant_be_copied(edit unlimited)
  find_the_query_in_a_long_line(edit unlimited)
  rewrite_the_long_line(edit unlimited)
  undo_and_redo_every_step_that_is_kept(edit unlimited)

  var limited = Draft<Ticket>.new([Trigger { character: '@' }], max_bytes: megabyte)
  load_more_than_fits(edit limited)
  corrections_that_dont_fit_change_nothing(edit limited)
  a_completion_is_cut_to_the_byte_that_is_left(edit limited)
  corrections_that_fit_go_in_whole(edit limited)
  only_a_label_that_fits_is_accepted(edit limited)
  a_paste_is_cut_to_whole_characters(edit limited)
}

fn main() -> u8 {
  run_checks() catch Mismatch(wrong) {
    Console.print("FAILED: {wrong.what}: expected {wrong.expected}, but got {wrong.actual}")
    return 1
  }

  0
}
