# variants
This Stet package keeps all the editions of a manual, an exam or a parts list in one list. Each item carries a condition over up to 16 yes-or-no options, such as `metric` or `pro`. When you choose which options are on, you see that edition as an ordinary list. You edit it by position, and say which other editions each edit should reach.

An edit never changes an edition that you didn't ask it to reach, and two items are in the same order in every edition that has both. "What's proved", near the end, says how far those and the other rules are checked.

## Getting started
In an empty folder, make a program and add the package to it. Here, `$VARIANTS` is the path of the folder that holds this README.

```sh
stet new . tool empty
stet add "$VARIANTS" docs/variants
```

Replace src/main.stet with this program, which keeps four editions of a bookshelf's manual.

```stet
import docs/variants { Options, VariantList }

fn main() {
  options = Options.new(["tall", "metric"])
  var manual = VariantList<Text>.new(options)
  manual.append("Unpack", options.always())
  manual.append("Fit the extra shelf", options.condition("tall"))
  manual.append("Leave 1 in", options.always())

  // The metric edition has no extra shelf, so "Leave 1 in" is at position 1 there.
  metric = options.configuration(["metric"])
  manual.replace(metric, 1, "Leave 25 mm", :here_and(options.condition("metric")))
  manual.insert(metric, 1, "Find a ruler", :everywhere)

  for configuration in options.configurations() {
    Console.print("{configuration}: {manual.edition(configuration).join("; ")}")
  }

  tall = options.configuration(["tall"])
  Console.print("Position 2 of {metric} is {manual.translate(metric, 2, tall)} in {tall}.")
  Console.print("The longest edition is {manual.longest().configuration}.")
}
```

Then run it.

```sh
stet run src/main.stet
```

It prints:

```text
[]: Unpack; Find a ruler; Leave 1 in
[tall]: Unpack; Fit the extra shelf; Find a ruler; Leave 1 in
[metric]: Unpack; Find a ruler; Leave 25 mm
[tall, metric]: Unpack; Fit the extra shelf; Find a ruler; Leave 25 mm
Position 2 of [metric] is at(3) in [tall].
The longest edition is [tall].
```

The other two programs on this page run in the same way, and demo/main.stet is a longer one.

## Editions, conditions and scopes
A **configuration** says which options are on, and so picks one **edition**. It's printed as those options' names, as in `[tall, metric]`. An item that's in the list, but not in the edition that you're looking at, is **hidden** there. The editions that a list **offers** are its **range**, which is all of them until you withdraw some.

A **condition** picks any number of editions. `options.condition(text)` reads one that's made of options' names, `not`, `and`, `or`, `always`, `never` and parentheses. You can also build a condition with `options.on(name)`, `configuration.exactly()`, `negated()`, `and_also` and `or_else`, and test one by `configuration.meets(condition)`. Equivalent conditions are `==`, and print as the same text, which reads back. A list panics if you give it a configuration or a condition of other options.

You make an edit **through** one edition, and its **scope** says which editions it should reach. That's `:only_here`, `:here_and(condition)` or `:everywhere`, and each of them includes the edition that you're editing.

## Editing and reading
Below, `through`, `other` and `source` are configurations. Positions count from 0 in the edition that `through` picks, except that `source_position` counts in `source`. A bad position fails with `OutOfRange`, except that `get` and `condition_at` return none. A call that fails changes nothing.

| Edit | What it does |
|-|-|
| `append(value, condition)` | Adds an item at the end of each offered edition that meets the condition. |
| `insert(through, position, value, scope)` | Adds an item directly before the one at `position`, or where that would be, in each edition in scope. At the end, it goes last in each. |
| `remove(through, position, scope)` | Takes the item out of the editions in scope. |
| `replace(through, position, value, scope)` | Gives the item a new value in the editions in scope that have it. It stays one item. |
| `move(through, position, target, scope)` | Moves the item just past the one at `target`. |
| `reuse(through, position, source, source_position, scope)` | Brings in an item from another edition, as the next section explains. |

A move fails with `OrderConflict` if it would reorder an edition that's out of scope, even by passing an item that's hidden in yours. Before you rely on `append`, `move` or `reuse`, read "Four warnings" below.

| Reading call | What it does |
|-|-|
| `edition(through)`, `size(through)`, `get(through, position)` | Read one edition. |
| `translate(through, position, other)` | Finds the item in another edition. It returns `:at(n)`, or `:missing(n)` with where the item would be. |
| `translate_gap(through, position, other)` | Translates a cursor, which is between two items or at an end. |
| `shortest()`, `longest()` | Return an offered configuration and its size. A tie goes to the first in `options.configurations()`. |
| `condition_at(through, position)`, `entries()` | Show the conditions as they now stand, which only offered editions meet. `entries` lists each value of each item, in the order that the items are stored. |
| `item_count()`, `condition_count()` | Count what's stored. |

## Reusing an item
If you insert a step that another edition already has, you get a second item. `reuse` brings in the same one, so that translations and later edits find it. Each edition in scope that lacks the item gets it, with the value that it has in `source`. Editions that already have it read as before, whether or not they're in scope.

```stet
import docs/variants { Options, VariantList }

fn main() {
  options = Options.new(["eu", "uk"])
  (eu, uk) = (options.configuration(["eu"]), options.configuration(["uk"]))
  var manual = VariantList<Text>.new(options)
  manual.append("Unpack", options.always())
  manual.append("Level", options.condition("eu"))
  manual.append("Calibrate", options.condition("eu"))
  manual.append("Fuse", options.condition("uk and not eu"))

  // Position 1 of [eu] becomes position 1 of [uk] too, so one correction reaches both.
  manual.reuse(uk, 1, eu, 1, :only_here)
  manual.replace(eu, 1, "Level the feet", :everywhere)
  Console.print("{eu}: {manual.edition(eu).join("; ")}")
  Console.print("{uk}: {manual.edition(uk).join("; ")}")

  // Fuse is moved in front of it, which leaves [eu] as it was.
  manual.move(uk, 2, 1, :only_here)
  Console.print("{uk}: {manual.edition(uk).join("; ")}")
}
```

```text
[eu]: Unpack; Level the feet; Calibrate
[uk]: Unpack; Level the feet; Fuse
[uk]: Unpack; Fuse; Level the feet
```

The item goes between the two neighbours of `position`, which may be the end, or where those would be. If other editions' items lie between them, it goes as near as it can to its present place in `entries()`, where the other items keep their order.

A reuse is refused for the first of these reasons that applies:

| Failure | When |
|-|-|
| `NotOffered` | `through` isn't offered. |
| `OutOfRange` | `source_position` is out of range, or else `position` is. A source that isn't offered is empty. |
| `AlreadyPresent` | The edition already has the item. The failure gives its position there. |
| `ReuseConflict` | To get there, the item would pass another that shares an edition with it. The failure names that edition. |

A wider scope doesn't help with a `ReuseConflict`. Choose another position, or move the item first if its editions should be reordered too.

## Changing the range
You can stop offering editions that make no sense, offer new ones as copies of others, and add or retire options. This program sells a manual in just one region at a time, and then adds Canada.

```stet
import docs/variants { Options, VariantList }

fn main() {
  var manual = VariantList<Text>.new(Options.new(["eu", "us"]))
  manual.append("FCC notice", manual.options.condition("not eu"))
  manual.withdraw(manual.options.condition("eu and us or not (eu or us)"))
  Console.print("The notice is for {manual.describe(manual.entries()[0].condition)}.")

  // Canada starts as a copy of the US.
  manual.add_option("ca")
  manual.withdraw(manual.options.on("ca"))
  count = manual.offer(manual.options.condition("ca and not us"), ["us", "ca"])
  Console.print("{count} edition is new.")
  Console.print("The notice is for {manual.describe(manual.entries()[0].condition)}.")
}
```

```text
The notice is for us.
1 edition is new.
The notice is for us or ca.
```

| Call | What it does |
|-|-|
| `range()` | Returns the condition that just the offered editions meet. |
| `withdraw(condition)` | Stops offering the editions that meet it, and forgets what only they had. |
| `offer(condition, names)` | Offers each edition that meets the condition, isn't offered and has an offered model, as a copy of that model, and returns how many. An edition's model differs from it in just the named options. |
| `add_option(name)` | Adds an option after the others. Each offered edition becomes two, with the same items. |
| `retire_option(name, :keep_on)`, or `:keep_off` | Takes the option away, along with the editions that have its other setting. |
| `describe(condition)` | Returns a text that picks the same offered editions. |

A withdrawal or a retirement fails with `NoEditionLeft` if no offered edition would stay. A bad, repeated, unknown or seventeenth name fails with `OptionError`. After `add_option` or `retire_option`, make configurations and conditions again from `list.options`, since the earlier ones are of other options.

An edition that isn't offered reads and translates as an empty list. An edit through it fails with `NotOffered`, whatever its position, and no append or scope reaches it.

A description is `always`, `never`, or an `or` of `and`s. It has no needless word, and no `not` that naming options which are on could replace, so it may not be the shortest. With three regions, `not eu` is described as `us or uk`.

## Four warnings
**Offer an edition before you append for it.** An item that no offered edition gets is dropped with no failure, and a later `offer` doesn't bring it back. That happens just when `condition.and_also(list.range()).can_be_met()` is false, so you can test for it first.

**Moving an item back isn't an undo.** On its way back, the item may not pass the same hidden items, which leaves another edition in scope in a new order. To undo safely, keep `before = copy list` from before the move, and go back with `list = before`.

**A hidden item can block a reuse.** In the program under "Reusing an item", reusing Level directly after Fuse would fail with `ReuseConflict`. Level would have to pass Calibrate, which is hidden in `[uk]` but follows it in `[eu]`. If only a hidden item is in the way, leave the other editions alone. Reuse the item at another position, and then move its neighbour, as that program does.

**Giving every item its own value in every edition is slow.** A call that takes a position scans the items before it, and their values too. Set one value for many editions with a scope where you can, or else work from the last item to the first. The next section has the times.

## Speed and memory
Since `get` scans too, read a whole edition by `edition`, and not by `get` in a loop.

With 16 options, 200,000 items and 3,800 different conditions, a list takes 55 MB. Calls on it take about this long, and test/scale.stet times most of them.

| Call | Time |
|-|-|
| An edit | 1.5 ms |
| A reuse, or a move that isn't `:everywhere` | A few ms if the item passes few others, and under 0.2 s if it passes them all, since each one is checked |
| `shortest` or `longest` | Half a second |
| A change of range | 1 to 2 s, which grows with the number of values and of conditions |
| `describe` | 2 ms for an ordinary condition, and 3 s for the longest |

One item can have a value of its own in all 65,536 editions. Setting each then takes about 0.25 ms. But `condition_at` or `move` reads them all, in 50 ms, and a change of range takes 7 s.

With 10 options, giving each item its own value in every edition takes about 4 s for 100 items, and 18 s for 200. Working from the last item to the first takes under a second for 200.

## Releasing a program
Items can be of any type that holds no borrows, and a release needs no proofs or settings of yours. A program that has no claims proves none of the package's, so its type of item makes no difference.

That has been checked by a fresh release of a program that makes every call on lists of these eight types (test/callers/every_call.stet):
- a record with one Text
- a record with a Text, an Int, an F64 and a `Text?`
- a variant whose cases hold a Text, an Int and nothing
- `F64`, `Text?`, `List<Text>`, `Text` and `Int`

If your program has any claim, even on its item type, its release proves some of the package's claims again for that type, which adds about 15 s. They're all proved here for the eight types, and test/release_with_claim.sh releases such a program for the first. For any other type, the same proofs have to be found again, which can't be checked in advance.

## What's proved
Stet's prover checks these rules for every input, within the limits at the end of this section.

Options and conditions:
- A configuration has just the options that you named, and `options.on(name)` is met just where that option is on. Both refuse an unknown name, and no two options have the same name.
- `always`, `exactly`, `negated`, `and_also`, `or_else` and `can_be_met` mean what they say, and equivalent conditions are `==`.

Edits:
- No edit changes an edition outside its scope, and one that's refused changes nothing.
- The edition that you edit through changes just as an ordinary list would. The other offered editions in scope change as "Editing and reading" says.
- No edit splits an item in two, merges two items or changes the range.
- A reuse changes neither the number of items nor an edition that already has the item. The editions that gain it get that same item, with the source's value. It goes between its two new neighbours, as near as it can to where it was, and the other items keep their order.

Refusals, in the order that they're checked:
- `NotOffered` comes exactly when the edition that you edit through isn't offered, and names it.
- `OutOfRange` comes exactly when a position is out of range, and gives that position and its edition's size. A reuse checks the source's position first. That a move checks its position before its target is only tested.
- `AlreadyPresent` comes exactly when your edition has the item that you reuse, and gives its position.
- `OrderConflict` comes exactly when a move would reorder an offered edition that's out of scope, and `ReuseConflict` exactly when a reuse would reorder one that has the item. Each names such an edition. Both assume that the other items stay where they are, so an item that's hidden in your edition can block an order that no edition contradicts.

Reading:
- `edition`, `size`, `get`, `condition_at`, `entries` and `item_count` agree with each other and with the edits.
- Two items are in the same order in any two editions that have both. `translate` finds the same item, or rightly says that it's missing (laws.stet).
- `shortest` and `longest` give an offered edition and its true size. No offered edition is shorter or longer, and a tie goes to the first.

What's stored:
- Every item, and each of its values, is in at least one offered edition, and in none that isn't offered.
- Conditions that pick the same offered editions count as one. The list keeps just those that are in use, and `condition_count` says how many. That items share one copy in memory is only tested.

The range:
- Some edition is always offered, and `range` says which are.
- Each change of range leaves just the options and the offered editions that "Changing the range" says, and `offer` counts the new ones rightly.
- After a change, an edition that's kept reads as before, and a new one reads like the one that it was copied from. Positions translate between them as they did between the originals.
- A change is refused exactly when it would leave no edition, names an unknown option, or adds a bad, repeated or seventeenth name. It then changes nothing. Which words are bad names is only tested.

Where the proofs stop:
- Reading and printing text is only tested. So if you use `options.condition(text)` for a scope, an append, a withdrawal or an offer, it isn't proved that the text picks the editions that you meant.
- The proofs cover calls that return or fail. They don't rule out a panic, and say nothing about time or memory.
- They're checked for the eight types under "Releasing a program", except that laws.stet is checked just for lists of Int.

## What's checked at run time
Every call that takes a configuration, a condition or a scope panics if that's of other options. tests/mixed_options.tests tries each such parameter.

`describe` reads its own text back on every call, and panics unless that picks just the offered editions that the condition does.

## What's only tested
- Reading and writing conditions is tested by random formulas over 16 options, which are compared with the proved operators and read back from their text (tests/condition_text.tests).
- `describe` is tested to find a text with no needless word or `not`, and the same one for conditions that pick the same offered editions. Every range and condition over three options is tried, and random ones over up to seven (tests/description.tests).
- Items with equivalent conditions share one copy in memory. That's tested by running `append`, `insert`, `remove`, `replace`, `reuse` and each change of range under a memory limit (tests/memory.tests).
- An edit of an item with many values is quick, and leaves alone those that it doesn't reach, so that copies of the list share them (tests/many_values.tests).
- A value has just one entry for all the editions that show it, including those that reuse it, and no other place between the neighbours would have avoided a `ReuseConflict`. A plain grid of items and editions checks those, and is a second check of the proved rules about lists and their ranges (tests/model.tests).
- The scripts in test/ release programs that use the package, and run this page's three programs by the commands above.
- The advice on undoing a move, appending before an offer and getting around a hidden item is tested by examples (tests/traps.tests). So are which words can be names, which spaces separate them, which `OptionError` a name gets, `names_on`, and the messages.
