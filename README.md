# variants
One list with many editions, for a manual, an exam or a parts list. Each item carries a condition over up to 16 yes-or-no options. Pick a configuration and you see an ordinary list, which you edit by position, saying which other editions each edit should reach.

Add it to a Stet program with `stet add DIR docs/variants`, where DIR is this folder.

```stet
import docs/variants { Options, VariantList }

fn main() {
  options = Options.new(["tall", "metric"])
  var manual = VariantList<Text>.new(options)
  manual.append("Unpack", options.always())
  manual.append("Fit the extra shelf", options.condition("tall"))
  manual.append("Leave 1 in", options.always())

  metric = options.configuration(["metric"])
  manual.replace(metric, 1, "Leave 25 mm", :here_and(options.condition("metric")))
  manual.insert(metric, 1, "Find a ruler", :everywhere)

  tall = options.configuration(["tall"])
  Console.print("{manual.edition(metric).join("; ")}")  // Unpack; Find a ruler; Leave 25 mm
  Console.print("{manual.get(tall, 3) else "nothing"}")  // Leave 1 in
  Console.print("{manual.translate(metric, 2, tall)}")  // at(3)
  Console.print("{manual.longest().configuration}")  // [tall]
}
```
demo/main.stet is a longer example.

## The calls
Below, `through` and `other` are configurations, and positions count from 0 in the edition that `through` picks. A scope is `:only_here`, `:here_and(condition)` or `:everywhere`.

| Call | What it does |
|-|-|
| `append(value, condition)` | Adds an item at the end of each edition that meets the condition. |
| `insert(through, position, value, scope)` | Adds an item. In every edition in scope, it goes directly before the item at `position`, or where that would be. At the end, it goes last in each. |
| `remove(through, position, scope)` | Takes the item out of the editions in scope. |
| `replace(through, position, value, scope)` | Gives the item a new value in the editions in scope that have it. It stays one item. |
| `move(through, position, target, scope)` | Moves the item just past the one at `target`. It fails with `OrderConflict` if that would reorder an edition that's out of scope, even by passing an item that's hidden in this one. |
| `edition(through)`, `size(through)`, `get(through, position)` | Read one edition. |
| `translate(through, position, other)` | Finds the item in another edition: `:at(n)`, or `:missing(n)` with where it would be. |
| `translate_gap(through, position, other)` | The same for a cursor between items, or at the end. |
| `shortest()`, `longest()` | Return a configuration and its size. A tie goes to the first in `options.configurations()`. |
| `condition_at(through, position)`, `entries()` | Show the conditions as they now stand. |
| `item_count()`, `condition_count()` | Count what's stored. |

A bad position fails with `OutOfRange`, except that `get` and `condition_at` return none.

`options.condition` reads names, `not`, `and`, `or`, `always`, `never` and parentheses. You can also build a condition with `options.on(name)`, `configuration.exactly()`, `negated()`, `and_also` and `or_else`, and test one by `configuration.meets(condition)`. Equivalent conditions are `==`, and print as the same text, which reads back. A list's options are fixed when it's made, and giving it a configuration or a condition of other options is a panic.

A call that takes a position scans the items before it, so read a whole edition by `edition`, and not by `get` in a loop. With 16 options, 200,000 items and 3,800 different conditions, an edit takes about 1.5 ms, `shortest` half a second, and the list 55 MB. A move that isn't `:everywhere` also checks each item that it passes, which can take 0.1 s for all 200,000. One item can have a value of its own in all 65,536 editions. Setting each then takes about 0.25 ms, but `condition_at` or `move` reads them all, in 50 ms.

## What's proved
- A configuration has just the options that you named, and `options.on(name)` is met just where that option is on. Both refuse an unknown name, and no two options have the same one. `always`, `exactly`, `negated`, `and_also`, `or_else` and `can_be_met` mean what they say.
- No edit changes an edition outside its scope, and one that's refused changes nothing.
- The edition that you edit through changes just as an ordinary list would. Every edit changes the other editions in scope as the table says, at the translated position.
- A position is refused exactly when it's out of range, and `OutOfRange` gives that position and the edition's size.
- Otherwise a move is refused exactly when putting the item just past its target would reorder an edition that's out of scope, and `OrderConflict` names such an edition.
- `edition`, `size`, `get`, `condition_at`, `entries` and `item_count` agree with each other and with those edits.
- No edit splits an item in two or merges two, and `translate` finds the same item or rightly says that it's missing. Two items are in the same order in any two editions that have both (laws.stet).
- Every stored item, and each of its values, is in at least one edition.
- Equivalent conditions have one form. The list's table of conditions has one entry for each that's in use, and no others, and `condition_count` counts those.
- `shortest` and `longest` give an edition's true size, no edition is shorter or longer, and a tie goes to the first.

The proofs are checked for lists of Int, and all but the laws for lists of Text too. They cover the calls that return or fail, so they don't rule out a panic, and they say nothing about time or memory. They start from a `Condition`, so if you write a scope as text, what that text means is only tested.

## What's checked at run time
Every call that takes a configuration, a condition or a scope panics if that's of other options. tests/mixed_options.tests tries each such parameter.

## What's only tested
- Reading and writing conditions. Random formulas over 16 options are compared with the proved operators, and read back from their text (tests/condition_text.tests).
- That items with equivalent conditions share one copy in memory, by running `append`, `insert`, `remove` and `replace` under a memory limit (tests/memory.tests).
- That an edit of an item with many values is quick, and leaves alone those that it doesn't reach, so that copies of the list share them (tests/many_values.tests).
- That a value has just one entry for all the editions that show it. A plain grid of items and editions checks that, and is a second check of the proved rules about lists (tests/model.tests).
- By examples: which words can be names, which spaces separate them, which `OptionError` a name gets, `names_on`, and the messages.
