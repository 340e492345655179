# Reviews

## 2027-01-08, at 5e07bd9 (after `reuse` was added)
No bug found.

### What I tried
All of it went through a program that added the package with `stet add`.
- The reuse ticket's seven cases, and the README's two examples that print.
- 1,500 random runs of 120 steps against a separate model, with 0 to 8 options. They mixed every edit and change of range, with positions up to the ends of Int, and compared editions, translations, counts, ties, refusals and descriptions. 4,640 reuses succeeded, and 14,168 conflicted.
- Every Unicode character but tab and line feed as an option's name, read and described. Also malformed conditions, 100,000 nested parentheses and a chain of 100,000 terms.
- Lists inside a list, NaN as a value, editing after a copy, and retiring the only option and adding it again.
- 16 options and 200,000 items: a reuse past them all took 0.16 s, and a change of range 0.8 to 1.3 s. Describing parity, threshold and random conditions took at most 1.3 s.

### For the owner to decide
Each of these follows from README.md or NOTES.md, but could hurt a user. The first three each start afresh from the reuse ticket's manual: Unpack, CE (`eu`), FCC (`us`), Level, Calibrate (`pro`), Plug in.

1. **Moving an item back doesn't undo the move in other editions.** Through `[uk]`, move 1 to 2 and then 2 to 1, both everywhere. `[uk]` reads as it did, but `[eu, pro]` is left with Calibrate before Level, and nothing says so. Should the README warn of this, or a move report that it passed hidden items?
2. **A hidden item can block a reuse that contradicts no edition** (the second open question in NOTES.md). Through `[uk]`, only here, remove Level and insert Fuse at 1. Reusing Level at 2 then fails with `ReuseConflict`, naming `[eu, pro]`, which doesn't have Fuse. Yet reusing it at 1 and then moving 2 to 1 gives just the result that was refused. That's the ticket's own story with one more edit, so users are likely to meet it.
3. **An item that's restored for one edition can get another region's text.** Replace Level with Level UK through `[uk]`, here and `uk`, and then remove it only here. Reuse it from `[eu]`, here and `uk`. Now `[uk]` shows Level and `[uk, pro]` shows Level UK. The ticket asks for this, but the scope reads as if both would match.
4. **An insert at 0 of an empty edition goes last in the others.** With A and B under `a`, insert Title at 0 through `[]`, everywhere. `[a]` reads A, B, Title.
5. **Giving every item its own value in every edition takes quadratic time.** With 10 options, and one `replace` for each item and edition, 100 items take 5 s, 200 take 19 s and 400 take 83 s. The README says that a call scans the items before it, but not that it also scans their values.
