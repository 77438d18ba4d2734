# mentions
Mentions inside a message, for programs in Stet. You declare trigger characters, and report a text box's edits and caret moves. The package says which query is open, and swaps an accepted one for an indivisible reference that holds a value of your own type. It draws nothing, and finding suggestions is up to you.

Add it with `stet add DIR local/mentions`, where DIR is this folder.

```stet
import local/mentions { Draft, Trigger }

data Person { id: Int }

test "mention someone" {
  var draft = Draft<Person>.new([Trigger { character: '@', max_words: 3 }])
  draft.insert("Mail bo@example.com")
  expect draft.query() is none

  draft.insert(" and @ada l")
  expect draft.query()?.text == "ada l"

  draft.accept("@Ada Lovelace", Person { id: 7 })
  expect draft.pieces() == [
    :text("Mail bo@example.com and "),
    :reference("@Ada Lovelace", Person { id: 7 }),
  ]

  // One backspace removes the whole reference.
  if draft.text[..draft.caret].chars.last() is some(last) {
    draft.replace(draft.caret - last.utf8_size(), draft.caret, "")
  }

  expect draft.text == "Mail bo@example.com and "

  // Undo brings it back with its value, and another opens its query again.
  draft.undo()
  expect draft.references[0].value == Person { id: 7 }
  draft.undo()
  expect draft.query()?.text == "ada l"
}
```

demo/main.stet is a small program to start from, with two triggers, a list of suggestions and undo.

## Calls
| Call | What it does |
|-|-|
| `Draft<T>.new(triggers, on_cut, max_steps, max_bytes)` | Starts an empty message. An edit that cuts into a reference removes it whole (`:remove`, the default) or leaves plain text (`:to_text`). It keeps its latest `max_steps` steps, 100 by default, and 0 turns undo off. With `max_bytes`, its text never gets longer than that. |
| `bytes_left()` | Returns how many more bytes fit, as for a counter, or none if there's no limit. |
| `insert(text)` | Types at the caret, or over the selection. |
| `replace(start, end, text)` | Reports any edit, and leaves the caret after it. A reference that it only writes back is kept, unless the range is the selection. |
| `set_text(text, caret)` | Reports an edit from a box that only gives you its new contents. Report selections too, so that it can tell what was replaced. |
| `move_caret(at)`, `select(anchor, caret)` | Report where the caret is. |
| `query()` | Returns the open query, with its `trigger`, `text`, `start` and `end`, or none. |
| `accept(label, value)` | Replaces the query, from its trigger to the caret, with a reference. It adds no trigger and no space. It fails with `NoQuery`, `EmptyLabel` or `NoRoom`. |
| `dismiss()` | Closes the query until its trigger is deleted or typed over. |
| `pieces()`, `load(pieces)` | Return the message as text and references, and start over from such a list. Loading forgets every step. |
| `undo()`, `redo()` | Take back the latest step, and make it again. Each returns whether it did anything. |
| `can_undo()`, `can_redo()` | Say so beforehand, as for a button. |
| `end_step()` | Makes the next key or backspace start a new step, as after a pause. |

Positions are UTF-8 byte offsets, so convert a browser's UTF-16 ones. A position that's outside the text or inside a character fails with `BadRange`. After each edit, show `draft.text` in your box, with the selection from `draft.anchor` to `draft.caret`, since removing a reference changes more than the user did, and a limit can let in less, or nothing. `draft.references` has the ranges to highlight.

## A length limit
Give a draft `max_bytes`, and it stops there, as a text field with a maximum length does.

```stet
import local/mentions { Draft, Trigger }

test "stop at the limit" {
  var draft = Draft<Int>.new([Trigger { character: '@' }], max_bytes: 10)
  draft.insert("Hi @a")
  draft.accept("@Ada", 7)
  expect draft.bytes_left() == 3

  draft.insert(" and you")
  expect draft.text == "Hi @Ada an" and draft.bytes_left() == 0
}
```

- **Typing is cut short.** What it removes makes room first, and then as much of the start of what it adds as fits goes in, in whole code points. That isn't a refusal, and a key that finds no room changes nothing.
- **A paste or a completion is typing too.** That's an insertion, an edit that replaces the selection, a replaced range whose change only adds at its end, or whole contents that look like typing over the selection or a plain insertion, with the caret after it. With room for two more bytes, `the` written again as `the one` gives `the o`.
- **Any other edit goes in whole or not at all.** If it wouldn't fit, nothing changes, not even the caret, the selection or the steps. That isn't a refusal either. With room for one more byte, `ten` written again as `often` stays `ten`.
- **A label that doesn't fit is refused,** with `NoRoom`, and the query stays open. To offer only those that fit, check that `label.size` is at most `bytes_left()` plus the query's `end - start`.
- **A loaded message that's too long loses its end.** If the limit falls inside a reference, that goes whole or leaves plain text, as `on_cut` says.

The limit counts the UTF-8 bytes of `draft.text`, labels included, so leave room for any markup that you store with it. NOTES.md has the rules.

## Undo and redo
Turn your box's own undo off, since it brings a mention back as plain text. Call `undo()` and `redo()` instead, and then show `draft.text`, with the selection from `draft.anchor` to `draft.caret`. The references come back with their values.

- **Typing comes back a word at a time,** with the whitespace after it, and backspaces in a row come back together. It doesn't matter which call reported them. Moving the caret ends such a row, and so do `undo`, `redo` and `end_step`.
- **Any other edit is a step by itself,** such as a paste, a correction, an acceptance or a key that removes a reference. A call that changes neither the text nor the references makes none.
- **A dismissal is never taken back,** even if it was made after the step. A trigger that comes back is dismissed if it was when it went.

A step holds only the text and the references that it replaced, so a removed reference's value lives until its step is forgotten. NOTES.md has the rules.

## Keyboards that write a word again
A phone keyboard reports each key by writing the whole last word again, and you can pass that to `replace` as it comes. If `Hi @Ada Lovelace` ends with a reference, `replace(8, 16, "Lovelace,")` keeps it and adds a comma, and `replace(8, 16, "Lovelac")` is a backspace. NOTES.md has the rules.

- **Report each change by itself.** A reference between two changes that come in one call of `replace` or `set_text` is lost, since its label could now mean someone else.
- **Report a deletion by its own range, unless it's at the end.** If a range's text only grows or only shrinks at its end, the change is taken to be there, unless it would then start inside a reference. So with two people called Al, `@Al @Al` written again as `@Al` keeps the first. To delete the first of two namesakes, report `replace(0, 4, "")`.
- **Report selections.** Typing over the selection keeps no reference in it, but a paste over one that wasn't reported can look like a label that's written back.
- An edit that both shifts a dismissed trigger and changes how many come before it may reopen its query, as when all of `@ad` is replaced by `@bo @ad`. Undo and redo read that edit the same way.
- If a keyboard rewrites a whole label one character shorter, that leaves plain text. On a reference `@Bo`, `replace(0, 3, "@B")` gives plain `@B`, where a backspace would remove it whole.
- A rewritten range that starts inside a reference and only gets shorter at its end is read as a backspace, even if something earlier was deleted. If `@0` and `@1` are references in `@0 @1 @2`, `replace(1, 7, "0 @")` gives `@0 2`.

## Limits of references
- **A mention that's cut and pasted is plain text.** It reads the same, but notifies nobody.
- **Quoting or styling a selection can look like typing over it, so report each added mark by itself.** If all of `@Al and @Bo` is selected, `set_text("> @Al and @Bo", 13)` leaves only plain text, and at the limit it loses its end. `replace(0, 0, "> ")` keeps the references.
- **Letters that are typed straight after a reference leave it a reference.** Typing `ice` after `@Al` reads as `@Alice` but notifies Al, so you may want to add a space after accepting.

## Triggers
| Field | Default | Meaning |
|-|-|-|
| `character` | | Any character but whitespace. |
| `boundary` | `:word_start` | Where it may open a query. |
| `max_words` | 1 | The space after this many words closes the query. |
| `closers` | `""` | Any of these characters closes the query. |

Each boundary also allows what the ones above it do.

| Boundary | Opens in |
|-|-|
| `:message_start` | `@ada`, as the first thing in the message |
| `:line_start` | `@ada`, as the first thing on a line |
| `:after_space` | `hi @ada` |
| `:word_start` | `(@ada` and `cc:@ada` |
| `:word_start_or_unspaced` | `你好@ada`: after Chinese, Japanese, Thai, Lao, Khmer or Burmese |

None opens in `bo@example.com`, `bo_@example.com` or `example.com/@ada`. A line break, two spaces in a row or a space straight after the trigger closes a query.

A zero-width space (U+200B) doesn't end a word whose last letter or digit is of a script that has spaces, so an address with one before its at sign opens nothing. Elsewhere it counts as a space before a trigger, as Khmer and Thai need.

Links aren't detected, so under `:word_start` a `/` trigger opens in `https://`. `:after_space` avoids that.

Each call takes time in proportion to the message: about 0.01 ms for a key in a comment of 2 KB, and up to about 10 ms in a single line of 1 MB. An edit reads its own text and the references again for each dismissed trigger that it replaces, and undoing or redoing it reads that text again likewise.

## What's proved
The proofs are checked here with Int values and the demo's type, and take the `unicode` package's tables as given. Those about several calls are in proved.stet.

An edit's *change* is the one stretch of text that it alters, so if a call alters two places, all that's between them is part of it. `set_text` and `replace` may have to guess the change. The proofs are about that guess, which may not be what the user did.

**Queries**
- A query is open exactly when the rules under Triggers and in NOTES.md say so, and no selection, dismissal or reference is in its way. The end of triggers.stet states those rules for the proof.
- Its range starts at a declared trigger, ends at the caret, and holds just that trigger and the query's text.
- No query opens straight after a letter or digit of any alphabet, or with only accents or an email address's punctuation in between, as in `zoë@` or `bo_@`. The one exception is a script without spaces, under `:word_start_or_unspaced`. After a script that has spaces, that holds with invisible characters in between too, meaning Unicode's format characters, such as a zero-width space.
- `dismiss` closes the query. Whatever is typed, deleted, accepted or selected, it stays closed until an edit's range takes in its trigger, or `load` starts over.
- An edit that writes a dismissed trigger back keeps it dismissed, unless it replaces the selection or accepts a suggestion. NOTES.md says which triggers of the new text count as written back, and one in a reference never does.
- No other query is dismissed by an edit or a caret move. But a trigger can be mistaken for one that's written back: if `@b` is dismissed, replacing all of `@a @b` with `hi @a @b` dismisses both.

**Edits,** apart from what a limit drops
- Whatever calls are made, every reference shows its whole label in the text, and no two overlap.
- `accept` succeeds exactly when a query is open, and the label isn't empty and fits in its place. It replaces just the query's range, adds the reference with its whole label, and keeps all the others.
- `insert` and `replace` change just the selection or the given range, which under `:remove` is widened to the edges of any reference that it cuts. The references that they touch are gone, and all the others remain with their values. No plain text becomes a reference.
- If the range of `replace` isn't the selection, its change is the smallest that gives the new text, and only the references that this touches are lost or widen the range. The exception is a range that starts inside a reference and only gets shorter at its end, which just deletes that end.
- If the text of such a range only grows or only shrinks at its end, and that change doesn't start inside a reference, just the references in what it deletes are lost. The others keep their own values, even if they read the same.
- Writing back the text of a range that isn't the selection changes no text and no reference. Writing it back with more after it loses no text and no reference, unless the range ends inside one.
- Given the same text, `set_text` does nothing but move the caret, even if a selection was typed over. If the new text and caret look like typing over the selection, a plain insertion or a plain deletion, it does just that, as `replace` would.
- Otherwise `set_text` takes the text and the caret as given, and guesses the smallest change that explains them. References that it touches become plain text, and the references and dismissals outside it remain. The change never starts inside a reference if the text up to that reference's end is unchanged.
- `dismiss`, `select` and `move_caret` leave the text and the references alone.

**The length limit**
- Whatever calls are made, undo and redo included, the text is never longer than the limit, and `bytes_left` is exactly the difference.
- An edit whose result fits gives the same text and selection as it does with no limit, and all that's said under Edits holds of it.
- An edit that doesn't fit leaves the whole draft as it was, unless it's typing.
- Typing that doesn't fit keeps the longest start of what it adds, in whole code points, and leaves the caret after that. The text and the references before and after its change stay, apart from a reference that it cuts. If it replaces nothing and none of it fits, only the caret moves.
- A completion that's cut short is the longest start of the completed word that fits, if its range doesn't end inside a reference.
- `load` keeps the longest start that fits, with each reference that's whole in it. Under `:remove` it also drops a reference that the limit cuts.

**Undo and redo**
- Undo gives back exactly the text, the references with their labels and values, and the selection from just before the step's first edit. Redo gives back those from just after its last.
- Undoing every step gives back the first message, if none was forgotten. That's proved for sessions of up to `max_steps` calls.
- Undo and redo each do something exactly when `can_undo` or `can_redo` says so, and otherwise change nothing.
- Unless undo is off, an edit makes a step or joins the latest exactly when it changes the text or the references, and it then discards what could be redone. An edit that doesn't, a caret move and a dismissal leave every step alone. Once the caret has moved, or a step has been ended, undone or redone, the next edit joins no step.
- A draft never holds more than `max_steps` steps, and an edit only drops the oldest when there's no room. `load` forgets them all.
- If an edit starts a new step and is undone at once, every trigger that was dismissed before the edit is dismissed again. Any number of undos and then as many redos, or the other way around, lose no dismissal.

**Pieces**
- The pieces spell exactly the text, and the reference pieces are exactly the references, each in its place and with its value. None is empty, and no two text pieces are neighbors.
- If there's room, `load` builds just the message that its pieces give, so loading a draft's pieces gives back the same text and references.

**Refusals**
- A call is refused exactly when it has a bad position, an empty label, no query to accept, no room for the label that it accepts, or a trigger that's whitespace or repeated. It then leaves the draft as it was.
- No call panics, unless memory runs out. Your first `stet release` proves this again for your own value type, which takes up to about a minute.
- The types rule out a negative `max_bytes` or `max_steps`, and a `max_words` below 1. Passing one isn't a refusal but a panic in your own code, so check a limit that you calculate.

## What's only tested
- That the rules suit real text, such as addresses, links, emoji and other scripts. Tests try every letter, digit, mark and format character in Unicode, and check that no mark or format character is also a letter, a digit or a space.
- That each script named under Triggers counts as one without spaces. The proofs take that list as given, so a test tries every letter of each.
- That `set_text` and `replace` otherwise take the earliest of several changes that would do, that this is the right one when a word is added or deleted, and that the rule for a trigger that's written back suits a correction that comes with the next key.
- That a call that fits leaves the rest of the draft, such as its steps, just as it would with no limit.
- Which edits are keys and backspaces, and which of those make one step.
- That a dismissal that's made after a step lasts when the step is undone, and that undo and redo dismiss nothing else. The proofs of both assume that the step recorded the right range of text.
- That a step holds little of a long message. The memory that a hundred of them take in 1 MB was measured by hand.
- Which failure a refused call gives, and its message.
- That a program with value types of its own can add the package and be released, and that a line of 1 MB doesn't stall it (test/importer.sh). The times above were measured by hand.

Random editing, undoing and redoing, with a limit and without, is also compared with a slow model, in tests/model.tests. Nothing can show that `set_text` guessed the edit that a user really made, since two edits can give the same text, so use `replace` if your box reports ranges, and give it the smallest range that you know.
