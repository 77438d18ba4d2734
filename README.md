# mentions
Mentions inside a message, for programs in Stet. You declare trigger characters, and report a text box's edits and caret moves. The package says which query is open, and swaps an accepted one for an indivisible reference that holds a value of your own type. It draws nothing, and finding suggestions is up to you.

Add it with `stet add DIR local/mentions`, where DIR is this folder.

```stet
import local/mentions { Draft, Trigger }

data Person { id: Int }

test "mention someone" {
  var draft = Draft<Person>.new([Trigger { character: '@', max_words: 3 }])
  draft.insert("Mail bo@example.com")
  expect draft.query() is none

  draft.insert(" and @ada l")
  expect draft.query()?.text == "ada l"

  draft.accept("@Ada Lovelace", Person { id: 7 })
  expect draft.pieces() == [
    :text("Mail bo@example.com and "),
    :reference("@Ada Lovelace", Person { id: 7 }),
  ]

  // One backspace removes the whole reference.
  draft.replace(draft.caret - 1, draft.caret, "")
  expect draft.text == "Mail bo@example.com and "
}
```

demo/main.stet is a small program to start from, with two triggers and a list of suggestions.

## Calls
| Call | What it does |
|-|-|
| `Draft<T>.new(triggers, on_cut)` | Starts an empty message. An edit that cuts into a reference removes it whole (`:remove`, the default) or leaves plain text (`:to_text`). |
| `insert(text)` | Types at the caret, or over the selection. |
| `replace(start, end, text)` | Reports any edit, and leaves the caret after it. |
| `set_text(text, caret)` | Reports an edit from a box that only gives you its new contents. Report selections too, so that it can tell what was replaced. |
| `move_caret(at)`, `select(anchor, caret)` | Report where the caret is. |
| `query()` | Returns the open query, with its `trigger`, `text`, `start` and `end`, or none. |
| `accept(label, value)` | Replaces the query, from its trigger to the caret, with a reference. It adds no trigger and no space. |
| `dismiss()` | Closes the query until its trigger is deleted or typed over. |
| `pieces()`, `load(pieces)` | Return the message as text and references, and start over from such a list. |

Positions are UTF-8 byte offsets, so convert a browser's UTF-16 ones. A position that's outside the text or inside a character fails with `BadRange`. After each edit, show `draft.text` and `draft.caret` in your box, since removing a reference changes more than the user did. `draft.references` has the ranges to highlight. For undo, keep a copy of the draft.

## Triggers
| Field | Default | Meaning |
|-|-|-|
| `character` | | Any character but whitespace. |
| `boundary` | `:word_start` | Where it may open a query. |
| `max_words` | 1 | The space after this many words closes the query. |
| `closers` | `""` | Any of these characters closes the query. |

Each boundary also allows what the ones above it do.

| Boundary | Opens in |
|-|-|
| `:message_start` | `@ada`, as the first thing in the message |
| `:line_start` | `@ada`, as the first thing on a line |
| `:after_space` | `hi @ada` |
| `:word_start` | `(@ada` and `cc:@ada` |
| `:word_start_or_unspaced` | `你好@ada`, and after other scripts that have no spaces |

None opens in `bo@example.com`, `bo_@example.com` or `example.com/@ada`. A line break, two spaces in a row or a space straight after the trigger closes a query.

Each call takes time in proportion to the message: about 0.01 ms for a key in a comment of 2 KB, and under 10 ms in a single line of 1 MB.

## What's proved
The proofs are checked with Int values, and cover the calls that return. That no call panics is only tested.
- Whatever calls are made, every reference shows its whole label in the text, and no two overlap.
- `accept` succeeds exactly when a query is open and the label isn't empty. It replaces just the range that `query()` gave, adds the reference, and keeps all the others.
- `replace` changes just the range it's given, which under `:remove` is widened to the edges of any reference that it cuts. It keeps every reference outside the given range, with its value.
- A dismissed query doesn't open again, however much is then typed with `insert`.
- No query opens straight after an ASCII letter or digit.
- The pieces spell exactly the text.
- A call that's refused leaves the draft as it was.

## What's only tested
- When a query opens and closes, and what's in it. That includes words in other alphabets, and addresses that end in punctuation.
- That a dismissal lasts through deletions, edits elsewhere and caret moves.
- Which text `insert` and `set_text` change, what `load` builds, and which pieces are references.

These have example tests, and random editing is compared with a slow model in tests/model.tests.
