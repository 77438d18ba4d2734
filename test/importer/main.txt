// The program that importer.sh releases. It isn't a .stet file, since it can't be built from here.
import local/mentions { Draft, Trigger }

// The package mustn't need to compare a value, or to copy one outside `pieces`.
data Person { name: Text, score: F64, tags: Map<Text, Int>, reports: List<Person> }
unique type Ticket { id: Int }

fn main() {
  var draft = Draft<Person>.new([Trigger { character: '@', max_words: 3 }], :to_text)
  draft.insert("hi @a")
  draft.accept("@Ada", Person { name: "Ada", score: 1.0, tags: Map(), reports: [] })
  draft.set_text("hi @Ada @", 9)
  draft.dismiss()
  draft.select(0, 1)
  draft.move_caret(0)
  draft.replace(0, 1, "H")
  draft.load(draft.pieces())
  Console.print("{draft.text} {draft.references.size}")

  var tickets = Draft<Ticket>.new([Trigger { character: '@' }, Trigger { character: '#' }])
  tickets.insert("@")
  tickets.accept("@Bo", Ticket { id: 1 })
  Console.print("{tickets.text} {tickets.references.size}")

  // Looking back from each trigger in this line would take many minutes.
  tickets.set_text("a{"#@".repeat(499_998)} @b", 1_000_000)
  Console.print("{tickets.text.size} {tickets.query()?.start else -1}")

  // A keyboard writes all of that line again, with a key after the reference at its end.
  tickets.accept("@Bo", Ticket { id: 2 })
  tickets.replace(0, tickets.text.size, "{tickets.text},")
  Console.print("{tickets.text.size} {tickets.references.last()?.start else -1}")

  // It does so for a hundred more steps. Those come back, and so does a value that has no copies.
  for _ in 0..99 { tickets.replace(0, tickets.text.size, "{tickets.text}ab") }
  tickets.replace(999_999, 1_000_000, "")
  Console.print("{tickets.text.size} {tickets.references.size}")
  while tickets.undo() {}
  Console.print("{tickets.text.size} {tickets.references.last()?.value.id else -1}")
  while tickets.redo() {}
  Console.print("{tickets.text.size} {tickets.references.size}")

  // At a limit of 1 MB, a correction that's too long changes nothing, and typing is cut short.
  var limited = Draft<Ticket>.new([Trigger { character: '@' }], max_bytes: 1_000_000)
  limited.load(List.filled_by(400_000, id => :reference("@Bo", Ticket { id })))
  Console.print("{limited.references.size} {limited.bytes_left() else -1}")
  limited.replace(0, limited.text.size, "{"Oh ".repeat(400_000)}{limited.text}")
  limited.set_text("{"é".repeat(600_000)}@Bo", 0)
  Console.print("{limited.text[..4]} {limited.references.size} {limited.caret}")
  limited.replace(0, limited.text.size, "{limited.text}!{limited.text}")
  Console.print("{limited.text.last_bytes(4)} {limited.references.size} {limited.caret}")
  limited.replace(0, limited.text.size, "@Bo".repeat(333_332))
  Console.print("{limited.references.last()?.value.id else -1}")
  limited.set_text("{"é".repeat(499_998)}@Bo", 0)
  Console.print("{limited.text.size} {limited.references.size}")
  limited.replace(limited.text.size - 5, limited.text.size, " @")
  limited.accept("@{"x".repeat(2_000_000)}", Ticket { id: 3 }) catch e { Console.print("{e}") }
  limited.accept("@xxxx", Ticket { id: 4 })
  Console.print("{limited.text.last_bytes(6)} {limited.references.size}")
  limited.select(0, limited.text.size)
  limited.insert("好".repeat(2_000_000))
  Console.print("{limited.text.size} {limited.bytes_left() else -1}")
}
