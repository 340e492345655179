# Reviews

## 2027-01-08, at 5e07bd9 (after `reuse` was added)
No bug found.

### What I tried
All of it went through a program that added the package with `stet add`.
- The reuse ticket's seven cases, and the README's two examples that print.
- 1,500 random runs of 120 steps against a separate model, with 0 to 8 options. They mixed every edit and change of range, with positions up to the ends of Int, and compared editions, translations, counts, ties, refusals and descriptions. 4,640 reuses succeeded, and 14,168 conflicted.
- Every Unicode character but tab and line feed as an option's name, read and described. Also malformed conditions, 100,000 nested parentheses and a chain of 100,000 terms.
- Lists inside a list, NaN as a value, editing after a copy, and retiring the only option and adding it again.
- 16 options and 200,000 items: a reuse past them all took 0.16 s, and a change of range 0.8 to 1.3 s. Describing parity, threshold and random conditions took at most 1.3 s.

### For the owner to decide
Each of these follows from README.md or NOTES.md, but could hurt a user. The first three each start afresh from the reuse ticket's manual: Unpack, CE (`eu`), FCC (`us`), Level, Calibrate (`pro`), Plug in.

1. **Moving an item back doesn't undo the move in other editions.** Through `[uk]`, move 1 to 2 and then 2 to 1, both everywhere. `[uk]` reads as it did, but `[eu, pro]` is left with Calibrate before Level, and nothing says so. Should the README warn of this, or a move report that it passed hidden items?
2. **A hidden item can block a reuse that contradicts no edition** (the second open question in NOTES.md). Through `[uk]`, only here, remove Level and insert Fuse at 1. Reusing Level at 2 then fails with `ReuseConflict`, naming `[eu, pro]`, which doesn't have Fuse. Yet reusing it at 1 and then moving 2 to 1 gives just the result that was refused. That's the ticket's own story with one more edit, so users are likely to meet it.
3. **An item that's restored for one edition can get another region's text.** Replace Level with Level UK through `[uk]`, here and `uk`, and then remove it only here. Reuse it from `[eu]`, here and `uk`. Now `[uk]` shows Level and `[uk, pro]` shows Level UK. The ticket asks for this, but the scope reads as if both would match.
4. **An insert at 0 of an empty edition goes last in the others.** With A and B under `a`, insert Title at 0 through `[]`, everywhere. `[a]` reads A, B, Title.
5. **Giving every item its own value in every edition takes quadratic time.** With 10 options, and one `replace` for each item and edition, 100 items take 5 s, 200 take 19 s and 400 take 83 s. The README says that a call scans the items before it, but not that it also scans their values.

## 2027-01-08, at c2ed987 (a second review, of what the first left out)
One bug found. I saw no wrong answer from a running program.

### Bug: a program that calls `reuse` or `move` on a list of its own type can't be released
Make a project with `stet new app tool`, run `stet add DIR docs/variants` in it, and empty its src/ and test/. Write this as src/main.stet, and run `stet accept` and `stet release --fresh`.

```stet
import docs/variants { Options, VariantList }

data Step { title: Text }

fn main() {
  options = Options.new(["eu", "uk"])
  (eu, uk) = (options.configuration(["eu"]), options.configuration(["uk"]))
  var manual = VariantList<Step>.new(options)
  manual.append(Step { title: "Level" }, options.on("eu"))
  manual.reuse(uk, 0, eu, 0, :only_here)
  Console.print("{manual.size(eu)} {manual.size(uk)}")
}
```

**The right answer** is a release that prints `1 1`. SPEC.md asks for a package that other programs import, and a step, a question or a part is usually a record. This program has no claims of its own. The README says which types the proofs are checked for, but not that other types can't be shipped.

**What it did:** after about 40 s, `release: FAILED: 5 claims aren't proved`, and nothing was built. All five are in the package: variants.stet:658 and 659, proofs/reuse.stet:17 and 18, and item.stet:18. A second try and `--thorough` fail too, and so does `stet prove --fresh --thorough`.

- With `--fresh`, a `reuse` failed for every type that I tried but Int and Text: five records, three variants and F64.
- With `manual.move(eu, 0, 0, :only_here)` in place of the reuse, it fails at variants.stet:658 and 659. With `insert`, `replace`, `remove`, `withdraw`, `translate` or `get` there, it's released.
- Part of it is older than `reuse`. At 6d70415, a program that makes the other edits to a list of F64 fails at `index_of`'s two claims too.
- **Check a fix with `--fresh`,** which leaves out the machine's cache. Without it, once I had proved other callers, the program above was released, though F64 and some other types still failed. So a release can pass on one machine and fail on a new one.

### What else I tried
- Running lists of records, of optionals (with none as a value) and of Frozen values through every kind of edit and change of range, in released programs. The answers were right.
- Names that begin with a byte-order mark, hold a NUL, look like comments or keywords, or differ only in how an accent is encoded. All are printed, described and read back.
- With 16 options, describing conditions in ranges of 20 to 30,000 scattered editions, which took at most 0.2 s.
- 2,000 reuses among 200,000 items took 2.9 s, and 2,000 moves 2.8 s. Reusing one item into all 65,536 editions, one at a time, took 0.14 s, and left one condition.
- An item of its own for each of 65,536 editions: `longest` took 4 s, and a withdrawal 9 s.
- I didn't try a browser or a JavaScript build.

### For the owner to decide
**An item that's appended for an edition before it's offered is lost without a word.** NOTES.md allows this. In the reuse ticket's manual, add `ca` and withdraw it, append Canada notice under `ca`, and then offer `ca and not us` with the names `us` and `ca`. Every call succeeds, but no edition has the notice. Since an insert through `[ca]` would have failed with `NotOffered`, should `append` fail too, or return whether it stored anything?
