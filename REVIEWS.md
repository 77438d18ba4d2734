# Reviews

## 2027-01-07, of commit a3aee68
**No bug found.**

### What I tried
All of it was from a program that imports the package.
- 60,000 random sessions of 40 calls, under both `on_cut` rules, most with a limit of 0 to 21 bytes. Keys were reported by `insert`, by `set_text` and as a word written again, among dismissals, acceptances, selections, rewrites, undos and redos. The three ways always agreed, an edit that fitted matched a draft with no limit, and undoing and redoing every step left the same queries open.
- About 50 cases by hand: addresses, links, odd spaces and line breaks, a trigger of several bytes, two references that read the same, and the gaps that README.md and NOTES.md name.
- Values that are optional, NaN, text or another draft, and the largest `max_steps` and `max_bytes`. A program with all of those releases, and README.md's examples pass.
- Times. A key and its query take 0.01 to 0.02 ms in 2 KB, and 4 to 11 ms in a line of 1 MB, in several scripts. A key before 300,000 references takes 2 ms. Rewriting a message that has 4,000 dismissed triggers takes 0.2 s.

### For the owner to decide
Each of these follows the rules as they're written, but could hurt a user. The worst are first. Brackets mark a reference, and cut references go whole.

1. **At the limit, a correction can delete text that was already there,** and the call doesn't say so.
   - With a limit of 8, `set_text("**pay 1000**", 12)` on `pay 1000` gives `**pay 10`. All that's between two changes counts as added, so a toolbar's bold button cuts the user's own text.
   - With a limit of 4, writing `cafe` again as `café` gives `caf`. With 5, `don't` as `don’t` gives `dont`.
2. **Accepting a label that doesn't fit succeeds, and mentions nobody** (an open question in NOTES.md). With a limit of 7, accepting `@Alice` in `Hi @a` gives plain `Hi @Ali`, which reads as someone else. With 5, accepting `😀` in `Hi @s` just deletes the query.
3. **A mention can become plain text that still looks like one.** `set_text("hi **@Al**", 10)` on `hi [@Al]` loses the reference, so Al isn't notified. README.md gives this limit.
4. **A rewrite can keep the wrong one of two namesakes.** In `[@Al] [@Al]`, with values 1 and 2 and the caret at the end, `replace(0, 7, "@Al")` keeps 2, though the user probably deleted that one. `set_text("@Al", 3)` keeps 1. Pasting `@Al` over a selected `[@Al]` also keeps its value, if `set_text` reports it.
5. **A cut rewrite can leave text that nobody typed.** With a limit of 4, completing `se` to `sentence` gives `sene`, and not `sent`. README.md gives the like case `the e`.
6. **Undo can reopen a query that was dismissed after a cut label.** With a limit of 7, accept `@Alice` in `Hi @a`, and the query `Ali` stays open. Dismiss it and undo, and the query `a` is open at the same trigger. The detailed rules allow that, since an acceptance writes no trigger back, but rule 13 in NOTES.md reads as if it couldn't happen.
7. **A rewrite can dismiss a query that the user didn't.** Dismiss the second query of `@a @b`. After `replace(0, 5, "hi @a @b")`, both are dismissed. Dismiss `@ad`, and after `replace(0, 3, "@bo @ad")` the new one is dismissed and the old one is open.
8. **Loading can lose more than it must** (an open question in NOTES.md). With a limit of 6, `Hi [@Alice]` loads as `Hi `. Under `:to_text` it's `Hi @Al`, with that query open.
9. **A limit can split what looks like one character,** since it counts code points. With a limit of 8, a family emoji leaves a man and a joiner.

I also saw the two limits that the owner has already accepted, a whole label that's rewritten one character shorter and a shorter range that's read as a backspace. Both are as README.md says.

## 2027-01-07, second review, of commit e1c97d8
**No bug found.**

### What I tried
All of it was from programs that import the package, and looked where the first review didn't.
- A model of my own, in which each character has an identity, a dismissal belongs to its character, and undo restores a copy. It agreed on 20,000 random sessions (680,000 calls), with two triggers, both `on_cut` rules, limits, and `max_steps` of 0, 1, 3 and 100. After each call I compared the pieces, the selection, `can_undo`, `can_redo`, and the query at every position of the caret.
- Those sessions had no rewritten range with two of one trigger in it. In 20,000 more that did, 19 differed, each by an extra dismissal, as in item 7 above.
- Other targets. JavaScript and Wasm builds each agreed with the model on 5,000 sessions. A web page with a comment box passed a test of accepting, the limit, undo and redo in the simulated browser, and released.
- A draft as a constant, frozen, returned from tasks and shared by four tasks, and its pieces saved as JSON and loaded.
- About 35 cases by hand, mostly of selections, rewrites and text next to a reference.
- Times and memory. A hundred steps that each remove one of 300,000 references add 2 MB. Undoing 200,000 steps takes 0.04 s. With 500 dismissed triggers in 8 KB, a key takes 6 ms if `replace` reports the whole message, and 0.002 ms by `set_text`. In JavaScript, a key and its query take about 0.1 ms in 2 KB and 15 to 40 ms in a line of 1 MB, which is more than the times in README.md.

### For the owner to decide
These are new. Each could fairly be wanted, but could hurt a user. The worst are first.

1. **A mention can read as someone else.** Typing `ice` after `hi [@Al]` gives `hi [@Al]ice`, which reads as `@Alice` and notifies Al. So does a keyboard's completion, `replace(0, 6, "hi @Alice")`. A reference also lasts when an address is typed around it, as in `bo[@Al].com`.
2. **Quoting a selection can lose every mention in it.** Select all of `[@Al] and [@Bo]`. Then `set_text("> @Al and @Bo", 13)` leaves plain text, since it looks like typing over the selection, though only `> ` was added. With the caret at 0, both references are kept.
3. **A mention that's moved becomes plain text.** Cutting `[@Al]` and pasting it elsewhere gives plain `@Al`, and there's no call that pastes a reference. README.md doesn't warn of that.
4. **An invisible character can make an address open a query.** With a zero-width space (U+200B) before its at sign, `ada@example.com` opens `example.com`. That character counts as a space before a trigger, even under `:after_space`, but not inside a query. A test shows that the first is deliberate, but neither README.md nor NOTES.md gives the rule.
5. **A backspace can take the reference in place of the character after it,** if the label is that one character. On `[😀]😀`, a keyboard's `replace(0, 8, "😀")` leaves a plain `😀`, by the rule for ties. The same backspace keeps the reference if it's reported by its own range or by `set_text`.
