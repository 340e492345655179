# variants
One list with many editions, for a manual, an exam or a parts list. Each item carries a condition over up to 16 yes-or-no options. Pick a configuration and you see an ordinary list, which you edit by position, saying which other editions each edit should reach.

Add it to a Stet program with `stet add DIR docs/variants`, where DIR is this folder.

```stet
import docs/variants { Options, VariantList }

fn main() {
  options = Options.new(["tall", "metric"])
  var manual = VariantList<Text>.new(options)
  manual.append("Unpack", options.always())
  manual.append("Fit the extra shelf", options.condition("tall"))
  manual.append("Leave 1 in", options.always())

  metric = options.configuration(["metric"])
  manual.replace(metric, 1, "Leave 25 mm", :here_and(options.condition("metric")))
  manual.insert(metric, 1, "Find a ruler", :everywhere)

  tall = options.configuration(["tall"])
  Console.print("{manual.edition(metric).join("; ")}")  // Unpack; Find a ruler; Leave 25 mm
  Console.print("{manual.get(tall, 3) else "nothing"}")  // Leave 1 in
  Console.print("{manual.translate(metric, 2, tall)}")  // at(3)
  Console.print("{manual.longest().configuration}")  // [tall]
}
```
demo/main.stet is a longer example.

## The calls
Below, `through`, `other` and `source` are configurations, and positions count from 0 in the edition that `through` picks, except for `source_position`. A scope is `:only_here`, `:here_and(condition)` or `:everywhere`.

| Call | What it does |
|-|-|
| `append(value, condition)` | Adds an item at the end of each offered edition that meets the condition. Offer an edition before you append for it, since an item that no offered edition gets is dropped with no failure, and a later `offer` doesn't bring it back. That happens just when `condition.and_also(list.range()).can_be_met()` is false. |
| `insert(through, position, value, scope)` | Adds an item. In every edition in scope, it goes directly before the item at `position`, or where that would be. At the end, it goes last in each. |
| `remove(through, position, scope)` | Takes the item out of the editions in scope. |
| `replace(through, position, value, scope)` | Gives the item a new value in the editions in scope that have it. It stays one item. |
| `move(through, position, target, scope)` | Moves the item just past the one at `target`. It fails with `OrderConflict` if that would reorder an edition that's out of scope, even by passing an item that's hidden in this one. Moving the item back isn't an undo, since it may not pass the same hidden items again, which leaves another edition in scope in a new order. To undo safely, keep `before = copy list` from before the move, and go back with `list = before`. |
| `reuse(through, position, source, source_position, scope)` | Gives the editions in scope that lack it the item at `source_position` of `source`, with the value that it has there. It stays one item. See below. |
| `edition(through)`, `size(through)`, `get(through, position)` | Read one edition. |
| `translate(through, position, other)` | Finds the item in another edition: `:at(n)`, or `:missing(n)` with where it would be. |
| `translate_gap(through, position, other)` | The same for a cursor between items, or at the end. |
| `shortest()`, `longest()` | Return an offered configuration and its size. A tie goes to the first in `options.configurations()`. |
| `condition_at(through, position)`, `entries()` | Show the conditions as they now stand, which only offered editions meet. |
| `item_count()`, `condition_count()` | Count what's stored. |

A bad position fails with `OutOfRange`, except that `get` and `condition_at` return none.

`options.condition` reads names, `not`, `and`, `or`, `always`, `never` and parentheses. You can also build a condition with `options.on(name)`, `configuration.exactly()`, `negated()`, `and_also` and `or_else`, and test one by `configuration.meets(condition)`. Equivalent conditions are `==`, and print as the same text, which reads back. Giving a list a configuration or a condition of other options is a panic.

A call that takes a position scans the items before it, so read a whole edition by `edition`, and not by `get` in a loop. It scans their values too, so with 10 options, giving each item its own value in every edition takes about 4 s for 100 items, and 18 s for 200. Set one value for many editions with a scope where you can, or else work from the last item to the first, which takes under a second for 200.

With 16 options, 200,000 items and 3,800 different conditions, an edit takes about 1.5 ms, `shortest` half a second, and the list 55 MB. A move that isn't `:everywhere` also checks each item that it passes, which can take 0.1 s for all 200,000. One item can have a value of its own in all 65,536 editions. Setting each then takes about 0.25 ms, but `condition_at` or `move` reads them all, in 50 ms.

## Reusing an item
Inserting a step that another edition already has makes a second item. `reuse` brings in the same one, so translations and later edits find it.

```stet
manual.remove(uk, 1, :only_here)
manual.reuse(uk, 1, eu, 2, :only_here)  // Position 2 of [eu] is now also position 1 of [uk].
```

The item goes between the two neighbours of `position`, which may be the end, or where those would be. If other editions' items lie between them, it goes as near as it can to its present place in `entries()`, where the other items keep their order. Editions that already have it read as before, in scope or not.

A reuse is refused, and changes nothing, for the first of these that applies:

| Failure | When |
|-|-|
| `NotOffered` | `through` isn't offered. |
| `OutOfRange` | `source_position` is out of range, or else `position` is. A source that isn't offered is empty. |
| `AlreadyPresent` | The edition already has the item. The failure gives its position there. |
| `ReuseConflict` | To get there, the item would pass another that shares an edition with it, even one that's hidden in this edition. The failure names that edition, and a wider scope doesn't help. Choose another position, or move the item first if its editions should be reordered too. If only a hidden item is in the way, leave them alone: reuse the item at another position, and then move its neighbour, as below. |

```stet
// [uk] reads Unpack, Fuse, Plug in. Level can't go after Fuse, as Calibrate is hidden between them.
manual.reuse(uk, 1, eu, 2, :only_here)  // Unpack, Level, Fuse, Plug in
manual.move(uk, 2, 1, :only_here)  // Unpack, Fuse, Level, Plug in
```

Whatever its scope, a reuse checks each item that it passes, so it takes as long as a move that isn't `:everywhere`. With 16 options and 200,000 items, that's a few ms if it passes few, and under 0.2 s if it passes them all.

## The range
A list's range is the editions that it offers, which at first is all of them.

```stet
var manual = VariantList<Text>.new(Options.new(["eu", "us"]))
manual.append("FCC notice", manual.options.condition("not eu"))
manual.withdraw(manual.options.condition("eu and us or not (eu or us)"))
Console.print(manual.describe(manual.entries()[0].condition))  // us

// Canada starts as a copy of the US.
manual.add_option("ca")
manual.withdraw(manual.options.on("ca"))
count = manual.offer(manual.options.condition("ca and not us"), ["us", "ca"])
Console.print("{count}: {manual.describe(manual.entries()[0].condition)}")  // 1: us or ca
```

| Call | What it does |
|-|-|
| `range()` | Returns the condition that just the offered editions meet. |
| `withdraw(condition)` | Stops offering the editions that meet it, and forgets what only they had. It fails with `NoEditionLeft` if that's all of them. |
| `offer(condition, names)` | Offers each edition that meets the condition, isn't offered and has an offered model, as a copy of that model, and returns how many. An edition's model differs from it in just the named options. |
| `add_option(name)` | Adds an option after the others. Each offered edition becomes two, with the same items. |
| `retire_option(name, :keep_on)`, or `:keep_off` | Takes the option away, along with the editions that have its other setting. It fails with `NoEditionLeft` if no offered edition would stay. |
| `describe(condition)` | Returns a text that picks the same offered editions: `always`, `never`, or an `or` of `and`s with no needless word, and no `not` that naming options which are on could replace. It may not be the shortest. |

A bad, repeated, unknown or seventeenth name fails with `OptionError`. After `add_option` or `retire_option`, make configurations and conditions again from `list.options`, since the earlier ones are of other options.

An edition that isn't offered reads and translates as an empty list. An edit through it fails with `NotOffered`, whatever its position, and no append or scope reaches it.

With 16 options, 200,000 items and 3,800 conditions, a change of range takes 1 to 2 s. That grows with the number of values and of conditions, and one item with 65,536 values takes 7 s. With 16 options, `describe` takes about 2 ms for an ordinary condition, and 3 s for the longest.

## Releasing a program
Items can be of any type that holds no borrows, and a release needs no proofs or settings of yours. A program that has no claims proves none of the package's, so its type of item makes no difference.

That has been checked by a fresh release of a program that makes every call on lists of these eight types (test/callers/every_call.stet):
- a record with one Text
- a record with a Text, an Int, an F64 and a `Text?`
- a variant whose cases hold a Text, an Int and nothing
- `F64`, `Text?`, `List<Text>`, `Text` and `Int`

If your program has any claim, even on its item type, its release proves some of the package's claims again for that type, which adds about 15 s. They're all proved here for the eight types, and test/release_with_claim.sh releases such a program for the first. For any other type, the same proofs have to be found again, which can't be checked in advance.

## What's proved
Options and conditions:
- A configuration has just the options that you named, and `options.on(name)` is met just where that option is on. Both refuse an unknown name, and no two options have the same name.
- `always`, `exactly`, `negated`, `and_also`, `or_else` and `can_be_met` mean what they say, and equivalent conditions are `==`.

Edits:
- No edit changes an edition outside its scope, and one that's refused changes nothing.
- The edition that you edit through changes just as an ordinary list would. The other offered editions in scope change as "The calls" says.
- No edit splits an item in two, merges two items or changes the range.
- A reuse changes neither the number of items nor an edition that already has the item. The editions that gain it get that same item, with the source's value. It goes between its two new neighbours, as near as it can to where it was, and the other items keep their order.

Refusals, in the order that they're checked:
- `NotOffered` comes exactly when the edition that you edit through isn't offered, and names it.
- `OutOfRange` comes exactly when a position is out of range, and gives that position and its edition's size. A reuse checks the source's position first.
- `AlreadyPresent` comes exactly when your edition has the item that you reuse, and gives its position.
- `OrderConflict` comes exactly when a move would reorder an offered edition that's out of scope, and `ReuseConflict` exactly when a reuse would reorder one that has the item. Each names such an edition. Both assume that the other items stay where they are, so an item that's hidden in your edition can block an order that no edition contradicts.

Reading:
- `edition`, `size`, `get`, `condition_at`, `entries` and `item_count` agree with each other and with the edits.
- Two items are in the same order in any two editions that have both. `translate` finds the same item, or rightly says that it's missing (laws.stet).
- `shortest` and `longest` give an offered edition and its true size. No offered edition is shorter or longer, and a tie goes to the first.

What's stored:
- Every item, and each of its values, is in at least one offered edition, and in none that isn't offered.
- Conditions that pick the same offered editions count as one. The list keeps just those that are in use, and `condition_count` says how many. That items share one copy in memory is only tested.

The range:
- Some edition is always offered, and `range` says which are.
- Each change of range leaves just the options and the offered editions that "The range" says, and `offer` counts the new ones rightly.
- After a change, an edition that's kept reads as before, and a new one reads like the one that it was copied from. Positions translate between them as they did between the originals.
- A change is refused exactly when it would leave no edition, names an unknown option, or adds a bad, repeated or seventeenth name. It then changes nothing. Which words are bad names is only tested.

Where the proofs stop:
- Reading and printing text is only tested. So if you use `options.condition(text)` for a scope, an append, a withdrawal or an offer, it isn't proved that the text picks the editions that you meant.
- The proofs cover calls that return or fail. They don't rule out a panic, and say nothing about time or memory.
- They're checked for the eight types under "Releasing a program", except that laws.stet is checked just for lists of Int.

## What's checked at run time
Every call that takes a configuration, a condition or a scope panics if that's of other options. tests/mixed_options.tests tries each such parameter.

`describe` reads its own text back on every call, and panics unless that picks just the offered editions that the condition does.

## What's only tested
- Reading and writing conditions. Random formulas over 16 options are compared with the proved operators, and read back from their text (tests/condition_text.tests).
- That `describe` finds such a text, with no needless word or `not`, and the same one for conditions that pick the same offered editions. Every range and condition over three options is tried, and random ones over up to seven (tests/description.tests).
- That items with equivalent conditions share one copy in memory, by running `append`, `insert`, `remove`, `replace`, `reuse` and each change of range under a memory limit (tests/memory.tests).
- That an edit of an item with many values is quick, and leaves alone those that it doesn't reach, so that copies of the list share them (tests/many_values.tests).
- That a value has just one entry for all the editions that show it, including those that reuse it, and that no other place between the neighbours would have avoided a `ReuseConflict`. A plain grid of items and editions checks those, and is a second check of the proved rules about lists and their ranges (tests/model.tests).
- That a program can be released, by the scripts in test/, and the advice on undoing a move, appending before an offer and getting around a hidden item (tests/traps.tests).
- By examples: which words can be names, which spaces separate them, which `OptionError` a name gets, `names_on`, and the messages.
