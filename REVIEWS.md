# Reviews

## 2027-01-07, of commit a3aee68
**No bug found.**

### What I tried
All of it was from a program that imports the package.
- 60,000 random sessions of 40 calls, under both `on_cut` rules, most with a limit of 0 to 21 bytes. Keys were reported by `insert`, by `set_text` and as a word written again, among dismissals, acceptances, selections, rewrites, undos and redos. The three ways always agreed, an edit that fitted matched a draft with no limit, and undoing and redoing every step left the same queries open.
- About 50 cases by hand: addresses, links, odd spaces and line breaks, a trigger of several bytes, two references that read the same, and the gaps that README.md and NOTES.md name.
- Values that are optional, NaN, text or another draft, and the largest `max_steps` and `max_bytes`. A program with all of those releases, and README.md's examples pass.
- Times. A key and its query take 0.01 to 0.02 ms in 2 KB, and 4 to 11 ms in a line of 1 MB, in several scripts. A key before 300,000 references takes 2 ms. Rewriting a message that has 4,000 dismissed triggers takes 0.2 s.

### For the owner to decide
Each of these follows the rules as they're written, but could hurt a user. The worst are first. Brackets mark a reference, and cut references go whole.

1. **At the limit, a correction can delete text that was already there,** and the call doesn't say so.
   - With a limit of 8, `set_text("**pay 1000**", 12)` on `pay 1000` gives `**pay 10`. All that's between two changes counts as added, so a toolbar's bold button cuts the user's own text.
   - With a limit of 4, writing `cafe` again as `café` gives `caf`. With 5, `don't` as `don’t` gives `dont`.
2. **Accepting a label that doesn't fit succeeds, and mentions nobody** (an open question in NOTES.md). With a limit of 7, accepting `@Alice` in `Hi @a` gives plain `Hi @Ali`, which reads as someone else. With 5, accepting `😀` in `Hi @s` just deletes the query.
3. **A mention can become plain text that still looks like one.** `set_text("hi **@Al**", 10)` on `hi [@Al]` loses the reference, so Al isn't notified. README.md gives this limit.
4. **A rewrite can keep the wrong one of two namesakes.** In `[@Al] [@Al]`, with values 1 and 2 and the caret at the end, `replace(0, 7, "@Al")` keeps 2, though the user probably deleted that one. `set_text("@Al", 3)` keeps 1. Pasting `@Al` over a selected `[@Al]` also keeps its value, if `set_text` reports it.
5. **A cut rewrite can leave text that nobody typed.** With a limit of 4, completing `se` to `sentence` gives `sene`, and not `sent`. README.md gives the like case `the e`.
6. **Undo can reopen a query that was dismissed after a cut label.** With a limit of 7, accept `@Alice` in `Hi @a`, and the query `Ali` stays open. Dismiss it and undo, and the query `a` is open at the same trigger. The detailed rules allow that, since an acceptance writes no trigger back, but rule 13 in NOTES.md reads as if it couldn't happen.
7. **A rewrite can dismiss a query that the user didn't.** Dismiss the second query of `@a @b`. After `replace(0, 5, "hi @a @b")`, both are dismissed. Dismiss `@ad`, and after `replace(0, 3, "@bo @ad")` the new one is dismissed and the old one is open.
8. **Loading can lose more than it must** (an open question in NOTES.md). With a limit of 6, `Hi [@Alice]` loads as `Hi `. Under `:to_text` it's `Hi @Al`, with that query open.
9. **A limit can split what looks like one character,** since it counts code points. With a limit of 8, a family emoji leaves a man and a joiner.

I also saw the two limits that the owner has already accepted, a whole label that's rewritten one character shorter and a shorter range that's read as a backspace. Both are as README.md says.
