# Notes

## Open questions about the spec
None.

## Rules that must always hold
1. A trigger in the middle of a word, such as the at sign of an email address, opens nothing.
2. A query that I dismissed stays dismissed as I go on typing.
3. A reference is never left in part. It shows the whole label that I accepted, or it's gone, or it's plain text.
4. Accepting a suggestion replaces only the query's own characters.
5. An edit changes no other text, and no reference that it doesn't touch.
6. The pieces spell exactly the message that I see.
7. A call that's refused changes nothing.
8. Loading a message's pieces gives me the same message back.
9. No call panics.
10. An edit that writes back just the text that it replaces changes no text and no reference, unless I selected that text.
11. A reference that's kept shows its own whole label and has its own value. No edit turns plain text that it left alone into a reference.

## Other rules
- The caller chooses for each draft what becomes of a cut reference, and by default it goes whole.
- A query's own characters run from its trigger to the caret. So accepting at `@An|na` leaves `na`, and accepting at `@|world` doesn't eat `world`.
- A trigger after a letter of a script without spaces opens only under `:word_start_or_unspaced`.
- The punctuation that's part of a word is the ASCII that an email address may have, and ’. So `thanks!@ada` opens nothing, but a trigger opens after `ada＿`, `col·`, a Hebrew geresh or a Unicode hyphen.
- Links aren't detected. Under `:word_start`, `#` opens in `wiki/Ada_(language)#History`, and `/` opens in `https://`.
- Only the last trigger before the caret that's at its boundary counts. When its query is closed or dismissed, an earlier one doesn't take over.
- Of a run of one trigger, only the first can open, so `@@a` is a query for `@a`.
- A trigger that's followed by a combining mark, as in the keycap emoji for #, opens nothing.
- No query is open while text is selected, or if it would cover any of a reference.
- Moving the caret back into a query that wasn't dismissed opens it again. So does turning a reference into plain text.
- The caret may be inside a reference, since it's the caller's. Typing there cuts the reference.
- Typing over the selection keeps no reference in it, even if that's the same text.
- When the range of `replace` isn't exactly the selection, then under both `:remove` and `:to_text`:
  1. If the range starts inside a reference, and the new text is just the start of the range's old text, it's a backspace. It does exactly what deleting the rest of the range does.
  2. Otherwise its change is the smallest single one within the range that turns the old text into the new, and ties go as they do for `set_text`. A reference that this doesn't touch is kept, with its value, and the range isn't widened for it.
  3. A reference that the change touches goes by the range as given: it's cut if an end of the range is inside it, and replaced with plain text if the range covers it. The caret ends after the new text, and dismissals go by the range as given too.
- An edit that writes a dismissed trigger back, as autocorrect does, keeps it dismissed, unless it replaces the selection or accepts a suggestion. It's written back if it's as many bytes from the edit's start as before, or if the edit is more than one key and has it after as many of that character as before. If those are two different triggers, both stay dismissed. A trigger in a reference that the edit keeps is never dismissed.
- An edit that both shifts a dismissed trigger and changes how many come before it may reopen it. If `replace` swaps all of `@ad` for `@bo @ad`, the dismissal stays on the first.
- If `set_text` is given a change that no key or paste at the caret explains, it keeps the text as given, and takes the edit to be the smallest single range that explains it. There, references become plain text, and a dismissal is forgotten unless its trigger is written back.
- If several such ranges would do, it takes the earliest, unless that starts inside a reference and a later one doesn't. So of two mentions in a row that read the same, it's the first that was added or deleted.
- A trigger can't be declared twice, and a reference's label can't be empty.
