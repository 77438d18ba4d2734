# Notes

## Open questions about the spec
None.

## Rules that must always hold
1. A trigger in the middle of a word, such as the at sign of an email address, opens nothing.
2. A query that I dismissed stays dismissed as I go on typing.
3. A reference is never left in part. It shows the whole label that I accepted, or it's gone, or it's plain text.
4. Accepting a suggestion replaces only the query's own characters.
5. An edit changes no other text, and no reference that it doesn't touch.
6. The pieces spell exactly the message that I see.
7. A call that's refused changes nothing.
8. Loading a message's pieces gives me the same message back, if it fits the draft's limit.
9. No call panics.
10. An edit that writes back just the text that it replaces changes no text and no reference, unless I selected that text.
11. A reference that's kept shows its own whole label and has its own value. No edit turns plain text that it left alone into a reference.
12. Undo gives back exactly the message that I had, with each reference's label and value, and redo gives back exactly the one that I undid.
13. A query that I dismissed stays dismissed through undo and redo.
14. A draft's text is never longer than its limit, whatever calls I make.
15. A call whose result fits does just what it does with no limit.
16. When accepting succeeds, the message has that reference, with its whole label.
17. A completion that's cut short is the start of the completed word.
18. A correction goes in whole or changes nothing.

## Other rules
- The caller chooses for each draft what becomes of a cut reference, and by default it goes whole.
- A query's own characters run from its trigger to the caret. So accepting at `@An|na` leaves `na`, and accepting at `@|world` doesn't eat `world`.
- A trigger after a letter of a script without spaces opens only under `:word_start_or_unspaced`.
- The punctuation that's part of a word is the ASCII that an email address may have, and ’. So `thanks!@ada` opens nothing, but a trigger opens after `ada＿`, `col·`, a Hebrew geresh or a Unicode hyphen.
- A zero-width space (U+200B) doesn't end a word whose last letter or digit is of a script that has spaces. There it's ignored, as other invisible characters are. Elsewhere it counts as a space before a trigger, as Khmer and Thai need. The digits 0 to 9 count as a script that has spaces, even in a Thai word.
- Links aren't detected. Under `:word_start`, `#` opens in `wiki/Ada_(language)#History`, and `/` opens in `https://`.
- Only the last trigger before the caret that's at its boundary counts. When its query is closed or dismissed, an earlier one doesn't take over.
- Of a run of one trigger, only the first can open, so `@@a` is a query for `@a`.
- A trigger that's followed by a combining mark, as in the keycap emoji for #, opens nothing.
- No query is open while text is selected, or if it would cover any of a reference.
- Moving the caret back into a query that wasn't dismissed opens it again. So does turning a reference into plain text.
- The caret may be inside a reference, since it's the caller's. Typing there cuts the reference.
- Typing over the selection keeps no reference in it, even if that's the same text.
- When the range of `replace` isn't exactly the selection, then under both `:remove` and `:to_text`:
  1. If the range starts inside a reference, and the new text is just the start of the range's old text, it's a backspace. It does exactly what deleting the rest of the range does.
  2. Otherwise its change is the smallest single one within the range that turns the old text into the new. If the text only grows or only shrinks at its end, the change is at that end, unless it would then start inside a reference. Other ties go as they do for `set_text`. A reference that this doesn't touch is kept, with its value, and the range isn't widened for it.
  3. A reference that the change touches goes by the range as given: it's cut if an end of the range is inside it, and replaced with plain text if the range covers it. The caret ends after the new text, and dismissals go by the range as given too.
- An edit that writes a dismissed trigger back, as autocorrect does, keeps it dismissed, unless it replaces the selection or accepts a suggestion. It's written back if it's as many bytes from the edit's start as before, or if the edit is more than one key and has it after as many of that character as before. If those are two different triggers, both stay dismissed. A trigger in a reference that the edit keeps is never dismissed.
- An edit that both shifts a dismissed trigger and changes how many come before it may reopen it. If `replace` swaps all of `@ad` for `@bo @ad`, the dismissal stays on the first.
- If `set_text` is given a change that no key or paste at the caret explains, it keeps the text as given, and takes the edit to be the smallest single range that explains it. There, references become plain text, and a dismissal is forgotten unless its trigger is written back.
- If several such ranges would do, `set_text` takes the earliest, unless that starts inside a reference and a later one doesn't. So of two mentions in a row that read the same, it's the first that was added or deleted.
- A trigger can't be declared twice, and a reference's label can't be empty.

### Undo and redo
- Undo leaves the text, the references and both ends of the selection as they were just before the latest step, and redo as they were just after it. With nothing to undo or redo they change nothing, and end no row.
- A draft keeps its latest 100 steps, or the number that it was made with. A new step discards what could be redone, and loading a message forgets every step.
- Only a call that changes the text or the references makes a step. So typing the same plain text over a selection makes none, though it reopens a dismissed query there.
- A key is an edit, made with nothing selected, that only adds one code point at the caret and leaves the caret after it. A backspace likewise only removes the one before the caret. Both go by their effect, however they're reported.
- Keys in a row make one step, but a key that isn't whitespace starts a new one after a key that is. Whitespace is Unicode's. Backspaces in a row make one step.
- Any other edit is a step by itself. So is an acceptance, and an edit that removes a reference, turns one into plain text or moves one past a character, even by one key.
- A row ends when the caret or the selection moves, when a step is undone or redone, or when the caller ends it. A dismissal, a refused call or a report of the caret where it already is doesn't end it.
- Through undo and redo, a dismissed trigger stays dismissed if the step left it in place or wrote it back, even if it was dismissed after the step. One that they bring back as plain text is dismissed if it was when it went. They dismiss nothing else, and never a trigger in a reference.
- What a step wrote back goes by the rule above for edits, in both directions. So after `replace` swaps all of `@ad` for `@bo @ad`, undo keeps a dismissal of the first trigger, and the second goes with its own.
- Where that rule makes two dismissed triggers of one, taking the step the other way gives just that one back. So dismissals don't spread as a step is undone and redone.

### The length limit
- A draft may be made with a limit of zero or more bytes of text, and says how many are left, or that it has no limit.
- What an edit removes makes room first, and that includes all of a reference that goes whole.
- Only typing is cut short. That's an insertion, an edit that replaces the selection, a replaced range whose change only adds at its end, or whole contents that look like typing over the selection or a plain insertion. Whole contents only look like that if they leave the caret just after what they add.
- Any other edit is a correction. If its result wouldn't fit, nothing changes, not even the caret, the selection or the steps. That isn't a refusal.
- An edit's change is found before anything is dropped, by the rules above. So a range that grows at its end inside a reference is a correction if its change is found earlier.
- Of typing, as much of the start of what it adds as fits goes in, in whole code points, and the caret ends after that. The rest is dropped, which isn't a refusal either. All that's typed over the selection counts as added.
- If typing replaces no text and none of it fits, it only moves the caret. So a key that finds no room cuts no reference, ends no row and discards nothing. A selection that's typed over goes even if nothing fits in its place.
- Steps and dismissals go by what went in, so a paste that's cut to one code point is a key.
- Accepting a label that doesn't fit is refused, with a failure of its own, and the query stays open. The query's own bytes count as room.
- Loading a message that's too long keeps as much of its start as fits. A reference that the limit cuts goes by the draft's setting: whole under `:remove`, and to plain text under `:to_text`. An empty label is refused even if it's past the limit.
