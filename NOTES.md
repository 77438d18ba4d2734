# Notes

## Open questions about the spec
None.

## Rules that must always hold
1. A trigger in the middle of a word, such as the at sign of an email address, opens nothing.
2. A query that I dismissed stays dismissed as I go on typing, and through undo and redo.
3. A reference that I accept or keep shows its own whole label and has its own value. Otherwise it's gone or it's plain text, and it's never left in part.
4. Accepting a suggestion replaces only the query's own characters.
5. An edit changes no other text and no reference that it doesn't touch, and turns no plain text that it left alone into a reference. One that only writes back what it replaces changes neither, unless I selected that text.
6. The pieces spell exactly the message that I see, and loading them gives it back, if it fits the draft's limit.
7. No call panics, and one that's refused changes nothing.
8. Undo gives back exactly the message that I had, with each reference's label and value, and redo gives back exactly the one that I undid.
9. A draft's text is never longer than its limit, and a call whose result fits does just what it does with no limit.
10. A completion that's cut short is the start of the completed word, and a correction goes in whole or changes nothing.

## Other rules

### Queries
- The punctuation that's part of a word is the ASCII that an email address may have, and ’. So `thanks!@ada` opens nothing, but a trigger opens after `ada＿`, `col·`, a Hebrew geresh, a Unicode hyphen or the `)` of `wiki/Ada_(language)#History`.
- A zero-width space (U+200B) is ignored, as other invisible characters are, in a word whose last letter or digit is of a script that has spaces. The digits 0 to 9 count as such a script, even in a Thai word. Elsewhere it counts as a space before a trigger, as Khmer and Thai need. It never ends a word of a query.
- Only the last trigger before the caret that's at its boundary counts. When its query is closed or dismissed, an earlier one doesn't take over.
- Of a run of one trigger, only the first can open, so `@@a` is a query for `@a`.
- A trigger that's followed by a combining mark, as in the keycap emoji for #, opens nothing.
- No query is open while text is selected, or if it would cover any of a reference.
- Moving the caret back into a query that wasn't dismissed opens it again. So does turning a reference into plain text.

### Edits
- The caret may be inside a reference, since it's the caller's. Typing there cuts the reference.
- When the range of `replace` isn't exactly the selection, then under both `:remove` and `:to_text`:
  1. If the range starts inside a reference, and the new text is just the start of the range's old text, it does exactly what deleting the rest of the range does.
  2. Otherwise its change is the smallest single one within the range that turns the old text into the new. If the text only grows or only shrinks at its end, the change is at that end, unless it would then start inside a reference. Other ties go as they do for `set_text`. A reference that this doesn't touch is kept, and the range isn't widened for it.
  3. A reference that the change touches goes by the range as given: it's cut if an end of the range is inside it, and replaced with plain text if the range covers it. The caret ends after the new text, and dismissals go by the range as given too.
- Given the same text, `set_text` only moves the caret. If the new text and caret look like typing over the selection, a plain insertion or a plain deletion, it does that, as `replace` would. Otherwise it keeps the text as given, and takes the edit to be the smallest single range that explains it, in which references become plain text.
- If several such ranges would do, `set_text` takes the earliest, unless that starts inside a reference and a later one doesn't. So of two mentions in a row that read the same, it's the first that was added or deleted.

### Dismissals
- An edit forgets a dismissed trigger in its range, unless it writes it back, as autocorrect does. It's written back if it's as many bytes from the edit's start as before, or if the edit is more than one key and has it after as many of that character as before. If those are two different triggers, both stay dismissed.
- An edit that replaces the selection or accepts a suggestion writes nothing back, and a trigger in a reference is never dismissed.
- Through undo and redo, a dismissed trigger stays dismissed if the step left it in place or wrote it back, even if it was dismissed after the step. One that they bring back as plain text is dismissed if it was when it went. They dismiss nothing else.
- Where an edit made two dismissed triggers of one, taking its step the other way gives just that one back. So dismissals don't spread as a step is undone and redone.

### Undo and redo
- A new step discards what could be redone, and loading a message forgets every step and every dismissal.
- Typing the same plain text over a selection makes no step, though it reopens a dismissed query there.
- A key is an edit, made with nothing selected, that only adds one code point at the caret and leaves the caret after it. A backspace likewise only removes the one before the caret. An edit that removes a reference, turns one into plain text or moves one past a character is neither.
- In a row of keys, one that isn't whitespace starts a new step after one that is. Whitespace is Unicode's.
- A change of the selection ends a row too. A dismissal, a refused call, a report of the caret where it already is, and an undo or a redo that has nothing to do don't.

### The length limit
- What an edit removes makes room first, and that includes all of a reference that goes whole.
- The edits that are cut short are an insertion, an edit that replaces the selection, a replaced range whose change only adds at its end, and whole contents that look like typing over the selection or a plain insertion, with the caret just after what they add.
- An edit's change is found before anything is dropped. So a range that grows at its end inside a reference is a correction if its change is found earlier.
- The caret ends after what went in, and steps and dismissals go by that too, so a paste that's cut to one code point is a key.
- If typing replaces no text and none of it fits, it only moves the caret. So a key that finds no room cuts no reference, ends no row and discards nothing. All that's typed over a selection counts as added, and the selection goes even if none of that fits.
- Loading refuses an empty label even if it's past the limit.
