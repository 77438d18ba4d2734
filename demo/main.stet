// Plays a few keystrokes into a comment box, and shows what the package makes of them. References
// are printed in brackets.
import mentions { Draft, Query, Trigger }

// The demo's own type for what a reference points to.
type Target = person(Int) | topic(Text)

data Suggestion { label: Text, target: Target }

const directory: List<Suggestion> = [
  Suggestion { label: "@Ada Lovelace", target: :person(1) },
  Suggestion { label: "@Ada Yonath", target: :person(2) },
  Suggestion { label: "#engines", target: :topic("engines") },
]

type Input = keys(Text) | tab | escape | backspace | undo | redo

const session: List<Input> = [
  :keys("Hi @ada"),
  :keys(" l"),
  :tab,
  :keys(", mail cb@ada.org"),
  :keys(" @a"),
  :escape,
  :keys("da"),
  :keys(" on #e"),
  :tab,
  :backspace,
  :undo,
  :undo,
  :undo,
  :undo,
  :undo,
  :redo,
]

fn suggestions(query: Query) -> List<Suggestion> {
  typed = "{query.trigger}{query.text}".lower_ascii()
  directory.filter(each => each.label.lower_ascii().starts_with(typed))
}

fn handle(edit draft: Draft<Target>, input: Input) {
  match input {
    :keys(text) => for key in text.chars { draft.insert("{key}") }
    :undo => draft.undo()
    :redo => draft.redo()
    :escape => draft.dismiss()
    :tab => if draft.query() is some(query) and suggestions(query).first() is some(best) {
      draft.accept(best.label, best.target)
    }
    :backspace => if draft.text[..draft.caret].chars.last() is some(last) {
      draft.replace(draft.caret - last.utf8_size(), draft.caret, "")
    }
  }
}

fn render(draft: Draft<Target>) -> Text {
  var line = ""
  for piece in draft.pieces() {
    match piece {
      :text(text) => line.add(text)
      :reference(label, _) => line.add("[{label}]")
    }
  }

  if draft.query() is some(query) {
    line.add("  -> {suggestions(query).map(each => each.label).join(", ")}")
  }

  line
}

fn main() {
  var draft =
    Draft<Target>.new([Trigger { character: '@', max_words: 3 }, Trigger { character: '#' }])
  for input in session {
    handle(edit draft, input)
    action = match input {
      :keys(_) => "type"
      :tab => "tab"
      :escape => "escape"
      :backspace => "backspace"
      :undo => "undo"
      :redo => "redo"
    }

    Console.print("{action.pad_end(10)}{render(draft)}")
  }

  // An app would save the pieces, and load them when the comment is edited again.
  draft.load(draft.pieces())
  Console.print("The comment refers to {draft.references.map(each => each.value)}.")
}
