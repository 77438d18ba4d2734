# Notes

## Open questions about the spec
- **Does a cut reference go whole, or turn into plain text?** The spec allows either. The caller chooses for each draft, and it goes whole unless they say otherwise.
- **What are a query's own characters when the caret is inside a word?** We take the trigger up to the caret. So accepting at `@An|na` leaves `na`, and accepting at `@|world` doesn't eat `world`.
- **Is a trigger after a Chinese or Japanese letter in the middle of a word?** Those scripts have no spaces to say. It opens nothing, unless the caller picks the boundary rule that allows it.
- **Which punctuation is part of a word?** Only the ASCII that an email address may have, and ’. So a trigger opens after `ada＿`, `col·`, a Hebrew geresh or a Unicode hyphen. Counting more would also stop it where those separate words.
- **Is a link one word?** Not to us. Under `:word_start`, `#` opens in `wiki/Ada_(language)#History`, and `/` opens in `https://`. `:after_space` avoids both. The alternative is to detect links.
- **Is a dismissed trigger the same one after an edit that both shifts it and changes how many come before it?** We can't tell. If `replace` swaps all of `@ad` for `@bo @ad`, the dismissal stays on the first. The alternative is to compare the text of the queries too.

## Rules that must always hold
1. A trigger in the middle of a word, such as the at sign of an email address, opens nothing.
2. A query that I dismissed stays dismissed as I go on typing.
3. A reference is never left in part. It shows the whole label that I accepted, or it's gone, or it's plain text.
4. Accepting a suggestion replaces only the query's own characters.
5. An edit changes no other text, and no reference that it doesn't touch.
6. The pieces spell exactly the message that I see.
7. A call that's refused changes nothing.
8. Loading a message's pieces gives me the same message back.
9. No call panics.
10. An edit that writes back just the text that it replaces changes no text and no reference, unless I selected that text.
11. A reference that's kept shows its own whole label and has its own value. No edit turns plain text that it left alone into a reference.

## Other rules
- Only the last trigger before the caret that's at its boundary counts. When its query is closed or dismissed, an earlier one doesn't take over.
- Of a run of one trigger, only the first can open, so `@@a` is a query for `@a`.
- Punctuation that an email address may contain continues a word, so `thanks!@ada` opens nothing.
- A trigger that's followed by a combining mark, as in the keycap emoji for #, opens nothing.
- No query is open while text is selected, or if it would cover any of a reference.
- Moving the caret back into a query that wasn't dismissed opens it again. So does turning a reference into plain text.
- The caret may be inside a reference, since it's the caller's. Typing there cuts the reference.
- Typing over the selection keeps no reference in it, even if that's the same text.
- When the range of `replace` isn't exactly the selection, then under both `:remove` and `:to_text`:
  1. If the range starts inside a reference, and the new text is just the start of the range's old text, it's a backspace. It does exactly what deleting the rest of the range does.
  2. Otherwise its change is the smallest single one within the range that turns the old text into the new, and ties go as they do for `set_text`. A reference that this doesn't touch is kept, with its value, and the range isn't widened for it.
  3. A reference that the change touches goes by the range as given: it's cut if an end of the range is inside it, and replaced with plain text if the range covers it. The caret ends after the new text, and dismissals go by the range as given too.
- An edit that writes a dismissed trigger back, as autocorrect does, keeps it dismissed, unless it replaces the selection or accepts a suggestion. It's written back if it's as many bytes from the edit's start as before, or if the edit is more than one key and has it after as many of that character as before. If those are two different triggers, both stay dismissed. A trigger in a reference that the edit keeps is never dismissed.
- If `set_text` is given a change that no key or paste at the caret explains, it keeps the text as given, and takes the edit to be the smallest single range that explains it. There, references become plain text, and a dismissal is forgotten unless its trigger is written back.
- If several such ranges would do, it takes the earliest, unless that starts inside a reference and a later one doesn't. So of two mentions in a row that read the same, it's the first that was added or deleted.
- A trigger can't be declared twice, and a reference's label can't be empty.
