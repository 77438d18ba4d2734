# Notes

## Open questions about the spec
- **Does a cut reference go whole, or turn into plain text?** The spec allows either. The caller chooses for each draft, and it goes whole unless they say otherwise.
- **What are a query's own characters when the caret is inside a word?** We take the trigger up to the caret. So accepting at `@An|na` leaves `na`, and accepting at `@|world` doesn't eat `world`.
- **Is a trigger after a Chinese or Japanese letter in the middle of a word?** Those scripts have no spaces to say. It opens nothing, unless the caller picks the boundary rule that allows it.

## Rules that must always hold
1. A trigger in the middle of a word, such as the at sign of an email address, opens nothing.
2. A query that I dismissed stays dismissed as I go on typing.
3. A reference is never left in part. It shows the whole label that I accepted, or it's gone, or it's plain text.
4. Accepting a suggestion replaces only the query's own characters.
5. An edit changes no other text, and no reference that it doesn't touch.
6. The pieces spell exactly the message that I see.
7. A call that's refused changes nothing.
