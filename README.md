# mentions
This package is the logic of a comment box that has mentions, for programs in Stet. You declare trigger characters such as `@`, and report the box's edits and caret moves to a `Draft`. The draft says when the user is typing a name, which is called a *query*, and isn't fooled by an email address. When they pick a suggestion, it swaps the query for a *reference*, which shows a label, holds a value of your own type and is never left in part. It draws nothing, and finding suggestions is up to you.

## Getting started
In your project, run `stet add DIR local/mentions`, where DIR is this folder. Then put this in src/main.stet, and run it with `stet run`.

```stet
import local/mentions { Draft, Trigger }

data Person { id: Int }

fn main() {
  var draft = Draft<Person>.new([Trigger { character: '@', max_words: 3 }])

  // The at sign in an address opens nothing, but one that starts a word does.
  draft.insert("Mail bo@example.com and @ada l")
  if draft.query() is some(query) {
    Console.print("Suggest people for: {query.text}")
    draft.accept("@Ada Lovelace", Person { id: 7 })
  }

  // A backspace removes the whole reference, and undo brings it back with its value.
  if draft.text[..draft.caret].chars.last() is some(last) {
    draft.replace(draft.caret - last.utf8_size(), draft.caret, "")
  }

  Console.print("After a backspace: '{draft.text}'")
  draft.undo()

  for piece in draft.pieces() {
    match piece {
      :text(text) => Console.print("Text: '{text}'")
      :reference(label, person) => Console.print("Mention: '{label}' is person {person.id}")
    }
  }
}
```

It prints this:

```text
Suggest people for: ada l
After a backspace: 'Mail bo@example.com and '
Text: 'Mail bo@example.com and '
Mention: '@Ada Lovelace' is person 7
```

To see a longer session, with two triggers, suggestions and undo, run `stet run demo/main.stet` in this folder.

## Connecting a text box
1. **Report each edit.** Call `insert(text)` for typing at the caret or over the selection, and `replace(start, end, text)` for any other range. A phone keyboard writes the whole last word again with each key, and you can pass that on as it comes, since a reference that's only written back is kept. If your box only gives you its new contents, call `set_text(text, caret)`.
2. **Report each move of the caret,** with `move_caret(at)` or `select(anchor, caret)`.
3. **Show the draft again.** Put `draft.text` in the box, select from `draft.anchor` to `draft.caret`, and highlight `draft.references`. The draft may differ from what the user did, because an edit that cuts into a reference removes it whole. To leave plain text instead, make the draft with `on_cut: :to_text`.
4. **Offer suggestions while `query()` returns a query.** `accept(label, value)` replaces it, from its trigger to the caret, and adds no trigger and no space. `dismiss()` closes it until its trigger is deleted or typed over.
5. **Save `pieces()`,** and pass them to `load` to edit the message again.

Positions are UTF-8 byte offsets, so convert a browser's UTF-16 ones. One that's outside the text or inside a character fails with `BadRange`. `accept` can fail with `NoQuery`, `EmptyLabel` or `NoRoom`, `load` with `EmptyLabel`, and `Draft.new` with `TriggerError`, if a trigger is whitespace or is declared twice.

### Triggers
A query may have `max_words` words, which is one by default, and the space after the last closes it. So does a line break, two spaces in a row, a space straight after the trigger, or any character in the trigger's `closers`. Its `boundary` says where it may open, and each boundary also allows what those above it do.

| Boundary | Opens in |
|-|-|
| `:message_start` | `@ada`, as the first thing in the message |
| `:line_start` | `@ada`, as the first thing on a line |
| `:after_space` | `hi @ada` |
| `:word_start`, the default | `(@ada` and `cc:@ada` |
| `:word_start_or_unspaced` | `你好@ada`, after Chinese, Japanese, Thai, Lao, Khmer or Burmese |

None of them opens in `bo@example.com`, `bo_@example.com` or `example.com/@ada`.

### Undo and redo
Turn your box's own undo off, since it brings a mention back as plain text. Call `undo()` and `redo()` instead, which give back the text, the references and the selection, and return whether they did anything. Use `can_undo()` and `can_redo()` for your buttons.

Typing comes back a word at a time, and backspaces in a row come back together, whichever call reported them. Moving the caret ends such a row, and so do `undo`, `redo` and `end_step()`, which you might call after a pause. Any other edit is a step by itself. Undo never takes back a dismissal.

### A maximum length
Make the draft with `max_bytes`, and its text never gets longer than that. `bytes_left()` gives the number for a counter, or none if there's no maximum.

Typing, pasting and completing a word are cut short, so with room for two more bytes, `the` written again as `the one` gives `the o`. Any other edit is a correction, which goes in whole or changes nothing, so with room for one more byte, `ten` written again as `often` stays `ten`. Neither call fails.

A label that doesn't fit fails with `NoRoom`, and its query stays open. To offer only those that fit, check that `label.size` is at most `bytes_left()` plus the query's `end - start`. A loaded message that's too long loses its end, and a reference that this cuts goes by `on_cut`.

NOTES.md has the finer rules of all these calls.

## Limits
### The draft doesn't know what text means
- A mention that's cut and pasted is plain text. It reads the same, but notifies nobody.
- Letters that are typed straight after a reference leave it a reference. Typing `ice` after `@Al` reads as `@Alice` but notifies Al, so you may want to add a space after accepting.
- Links aren't detected, so under `:word_start` a `/` trigger opens in `https://`. `:after_space` avoids that.

### The draft may have to guess an edit
Two edits can give the same text, so use `replace` if your box reports ranges, and give it the smallest range that you know.

- Report each change by itself. A reference between two changes that come in one call is lost, since its label could now mean someone else.
- Report a deletion by its own range, unless it's at the end. With two people called Al, `@Al @Al` written again as `@Al` keeps the first, so report `replace(0, 4, "")` to delete that one.
- Report selections. Typing over the selection keeps no reference in it, but a paste over one that wasn't reported can look like a label that's written back. `set_text` can't see a paste that leaves the same text at all.
- Report each mark that quotes or styles a selection by itself, or it can look like typing over it. If all of `@Al and @Bo` is selected, `set_text("> @Al and @Bo", 13)` leaves only plain text, and at the maximum length it loses its end. `replace(0, 0, "> ")` keeps the references.
- A whole label that's written again one character shorter becomes plain text. On a reference `@Bo`, `replace(0, 3, "@B")` gives plain `@B`, where a backspace would remove it whole.
- A range that starts inside a reference and only gets shorter at its end is read as a backspace, even if something earlier was deleted. If `@0` and `@1` are references in `@0 @1 @2`, `replace(1, 7, "0 @")` gives `@0 2`.
- An edit that shifts a dismissed trigger can mistake another for it, and undo and redo read that edit the same way. If all of a dismissed `@ad` is replaced by `@bo @ad`, the dismissal goes to `@bo`, and `@ad` opens again. If `@b` is dismissed, replacing all of `@a @b` with `hi @a @b` dismisses both.

### Size and time
- `max_bytes` counts the UTF-8 bytes of `draft.text`, labels included, so leave room for any markup that you store with it. Text is cut between code points, which can split an emoji that has several.
- A draft keeps its latest `max_steps` steps, which is 100 by default, and 0 turns undo off. A step holds only what it replaced, so a removed reference's value lives until its step is forgotten.
- A negative `max_bytes` or `max_steps`, or a `max_words` below 1, is a panic in your own code, so check a number that you calculate.
- Each call takes time in proportion to the message. In an optimized native build, a key and its query take about 0.01 ms in a comment of 2 KB, and up to about 10 ms in a single line of 1 MB. In a JavaScript build, they took about 0.1 ms and 15 to 40 ms.
- An edit reads its own text and the references again for each dismissed trigger that it replaces, and undoing or redoing it reads that text again likewise.
- Your first `stet release` proves again that no call panics, for your own value type, which takes up to about a minute.

## What's proved
The proofs are checked here with Int values and the demo's type, and take the `unicode` package's tables as given. An edit's *change* is the one stretch of text that it alters. Where a call has to guess that, the proofs are about the guess, which may not be what the user did.

**Queries.** A query is open exactly when the rules here and in NOTES.md say so, and it runs from a declared trigger to the caret. None opens straight after a letter or a digit, or with only accents or an address's punctuation in between, except after a script without spaces under `:word_start_or_unspaced`. After a script that has spaces, that holds with invisible characters in between too.

**Dismissals.** A dismissed query stays closed until an edit's range takes in its trigger or `load` starts over. It also outlasts an edit that writes the trigger back, unless that replaces the selection or accepts a suggestion. An edit dismisses no other trigger, unless it takes that one for the dismissed one written back.

**Edits.** Whatever calls are made, every reference shows its whole label, and no two overlap. `accept` replaces just the query, and adds its whole reference. Apart from what a maximum length keeps out, any other edit changes just its own range, widened to a reference that has to go whole. The references that its change touches are gone, all the others keep their values, and no plain text becomes one. A guessed change is the smallest that gives the new text, unless the edit looks like typing or deleting. Writing back text that wasn't selected changes nothing in the message, and adding to its end loses no reference, unless the range ends inside one.

**The maximum length.** The text is never too long, even through undo and redo, and `bytes_left` is exact. An edit that fits gives the same text and selection as it does with no limit. Typing that doesn't fit keeps the longest start that does, and any other edit that doesn't fit leaves the whole draft as it was. `load` keeps the longest start that fits, less a cut reference that has to go whole.

**Undo and redo.** Undo gives back exactly the text, the references and the selection from before the step, and redo gives back those from after it. With nothing to undo or redo, they change nothing. Unless undo is off, an edit makes or joins a step exactly when it changes the text or the references, and the oldest step is only dropped when there's no room. In a session of up to `max_steps` calls, undoing every step gives back the first message. No dismissal is lost by undoing a new step at once, or by some undos and as many redos, in either order.

**Pieces.** The pieces spell exactly the text, and list exactly the references. None is empty, and no two text pieces are neighbors. Loading them gives the same message back, if there's room.

**Failures.** A call fails exactly when it has a bad position, an empty label, no query to accept, no room for the label that it accepts, or a bad trigger. It then leaves the draft as it was. No call panics, unless memory runs out.

## What's only tested
- Tests check that the rules suit real text, such as addresses, links and emoji. They try every letter, digit, mark and format character in Unicode, and every letter of each script without spaces. The proofs rely on them to show that no mark or format character is also a letter, a digit or a space.
- Tests check which of several equally small changes is guessed, that it's the right one when a word is added or deleted, and that a dismissal outlasts a correction that comes with the next key.
- Tests check which edits count as keys and backspaces, which of those make one step, and that a step holds little of a long message.
- Tests check that a dismissal that's made after a step lasts when the step is undone, and that undo and redo dismiss nothing else. The proofs of both assume that the step recorded the right range of text.
- Tests check that a call that fits leaves the rest of the draft, such as its steps, as it would with no limit, and which failure and message a refused call gives.
- Random editing, undoing and redoing, with a limit and without, is compared with a slow model, in tests/model.tests.
- test/importer.sh runs the example above, and releases a program with value types of its own, which a line of 1 MB mustn't stall. The times above, and the memory that a hundred steps take in 1 MB, were measured by hand.

## Changing the package
Run `stet prove` and `stet test --scripts` after a change.

| File | Its job |
|-|-|
| mentions.stet | Has the public calls, and what each claims. |
| triggers.stet | Decides whether a query is being typed. |
| draft/editing.stet | Turns what a call reported into an edit, and applies it. |
| changes.stet, edits.stet, patches.stet | Hold the three forms of an edit, which edits.stet explains. |
| messages.stet | Defines a reference. |
| dismissals.stet | Follows a dismissed trigger through edits, undo and redo. |
| draft/limit.stet | Says how much fits. |
| draft/undo.stet, steps.stet, history.stet | Make an undo step, take one, and keep them. |
| draft/terms.stet, proved.stet | Define the terms that claims use, and state the laws about several calls. |
