# variants
One list with many editions, for a manual, an exam or a parts list. Each item carries a condition over up to 16 yes-or-no options. Pick a configuration and you see an ordinary list, which you edit by position, saying which other editions each edit should reach.

Add it to a Stet program with `stet add DIR docs/variants`, where DIR is this folder.

```stet
import docs/variants { Options, VariantList }

fn main() {
  options = Options.new(["tall", "metric"])
  var manual = VariantList<Text>.new(options)
  manual.append("Unpack", options.always())
  manual.append("Fit the extra shelf", options.condition("tall"))
  manual.append("Leave 1 in", options.always())

  metric = options.configuration(["metric"])
  manual.replace(metric, 1, "Leave 25 mm", :here_and(options.condition("metric")))
  manual.insert(metric, 1, "Find a ruler", :everywhere)

  tall = options.configuration(["tall"])
  Console.print("{manual.edition(metric).join("; ")}")  // Unpack; Find a ruler; Leave 25 mm
  Console.print("{manual.get(tall, 3) else "nothing"}")  // Leave 1 in
  Console.print("{manual.translate(metric, 2, tall)}")  // at(3)
  Console.print("{manual.longest().configuration}")  // [tall]
}
```
demo/main.stet is a longer example.

## The calls
Below, `through` and `other` are configurations, and positions count from 0 in the edition that `through` picks. A scope is `:only_here`, `:here_and(condition)` or `:everywhere`.

| Call | What it does |
|-|-|
| `append(value, condition)` | Adds an item at the end of each edition that meets the condition. |
| `insert(through, position, value, scope)` | Adds an item. In every edition in scope, it goes directly before the item at `position`, or where that would be. At the end, it goes last in each. |
| `remove(through, position, scope)` | Takes the item out of the editions in scope. |
| `replace(through, position, value, scope)` | Gives the item a new value in the editions in scope that have it. It stays one item. |
| `move(through, position, target, scope)` | Moves the item just past the one at `target`. It fails with `OrderConflict` if that would reorder an edition that's out of scope. |
| `edition(through)`, `size(through)`, `get(through, position)` | Read one edition. |
| `translate(through, position, other)` | Finds the item in another edition: `:at(n)`, or `:missing(n)` with where it would be. |
| `translate_gap(through, position, other)` | The same for a cursor between items, or at the end. |
| `shortest()`, `longest()` | Return a configuration and its size. A tie goes to the first in `options.configurations()`. |
| `condition_at(through, position)`, `entries()` | Show the conditions as they now stand. |
| `item_count()`, `condition_count()` | Count what's stored. |

A bad position fails with `OutOfRange`, except that `get` and `condition_at` return none.

`options.condition` reads names, `not`, `and`, `or`, `always`, `never` and parentheses. You can also build a condition with `options.on(name)`, `configuration.exactly()`, `negated()`, `and_also` and `or_else`, and test one by `configuration.meets(condition)`. Equivalent conditions are `==`, and print as the same text, which reads back. A list's options are fixed when it's made, and giving it a configuration or a condition of other options is a panic.

A call that takes a position scans the items before it, so read a whole edition by `edition`, and not by `get` in a loop. With 16 options, 200,000 items and 3,800 different conditions, an edit takes about 1.5 ms, `shortest` half a second, and the list 55 MB.

## What's proved
- No edit changes an edition outside its scope, and one that's refused changes nothing.
- The edition that you edit through changes just as an ordinary list would. `append`, `insert`, `remove` and `replace` change the other editions in scope as the table says, at the translated position.
- A position is refused exactly when it's out of range, and a move with the scope `:everywhere` is never refused for anything else.
- `edition`, `size` and `get` agree with each other and with those edits.
- Two items are in the same order in any two editions that have both, and translating an item's position there and back returns to it (laws.stet).
- Every stored item, and each of its values, is in at least one edition.
- Equivalent conditions have one form, and the list's table of conditions has one entry for each that's in use, and no others.
- `shortest` and `longest` give an edition's true size, and no edition is shorter or longer.

The proofs are checked for lists of Int, and cover the calls that return.

## What's only tested
- By comparison with a plain grid of items and editions (tests/model.tests): what a move does to the other editions in scope, that it's refused only when it has to be, that an item is still the same item to `translate` after an edit, ties for shortest and longest, `condition_at` and the two counts.
- By examples: `entries`, options' names, and turning names and text into configurations and conditions, and back.

That items with equivalent conditions share one copy in memory was measured by hand, on test/scale.stet.
