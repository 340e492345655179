// Runs each call on a long list with the most options, and prints how long it took.
import random
import variants { Scope, VariantList }
import /tests/numbered { numbered_options }

const item_count = 200_000
const round_count = 100

fn timed<E>(label: Str, work: fn() fails E) {
  start = Clock.monotonic()
  work()
  Console.print("{label}: {Clock.monotonic() - start}")
}

// Makes an edit of each kind, both through an edition and to a plain copy of that edition.
fn edit_round(edit list: VariantList<Int>, edit rng: random.Rng, edit plain: List<Int>) {
  through = list.options.configuration([])
  scope: Scope = :here_and(list.options.on("o{rng.below(16)}"))
  (a, b, c) = (rng.below(plain.size), rng.below(plain.size), rng.below(plain.size))
  list.insert(through, a, -1, scope)
  plain.insert(a, -1)
  list.replace(through, b, -2, scope)
  plain[b] = -2
  list.remove(through, c, scope)
  plain.remove(c)
  list.move(through, a, b, :everywhere)
  plain.insert(b, plain.remove(a))
}

// Times the slowest reuse and the slowest move, which each check all the other items for a
// conflict. They find none, since the edition with every option on is still empty.
fn pass_every_item(edit list: VariantList<Int>) {
  (basic, full) = (list.options.configuration([]), list.options.configuration(list.options.names))
  plain = list.edition(basic)
  list.append(-3, full.exactly())
  timed("a reuse past every item", () => list.reuse(basic, 0, full, 0, :everywhere))
  if list.edition(basic) != [-3] + plain { panic("the reuse went wrong") }

  scope: Scope = :here_and(full.exactly().negated())
  timed("a move past every item", () => list.move(basic, 0, plain.size, scope))
  list.remove(full, 0, :everywhere)
}

// Changes the range in each way. The basic edition is kept throughout.
fn change_the_range(edit list: VariantList<Int>) {
  basic = list.edition(list.options.configuration([]))
  timed("a withdrawal", () => list.withdraw(list.options.condition("o0 and o9")))
  timed("describing {round_count} conditions", () => {
    through = list.options.configuration([])
    for position in 0..round_count {
      _ = list.describe(list.condition_at(through, position) else panic("there are more items"))
    }
  })

  timed("an offer", () => {
    if list.offer(list.options.on("o9"), ["o0", "o9"]) != 1 << 14 { panic("the count is wrong") }
  })

  timed("retiring an option", () => list.retire_option("o3", :keep_off))
  timed("adding an option", () => list.add_option("new"))
  for names_on in ["", "o0 o9 new"] {
    through = list.options.configuration(names_on.words().list())
    if list.edition(through) != basic { panic("the changes of range went wrong") }
  }
}

fn main() {
  options = numbered_options(16)
  var list = VariantList<Int>.new(options), rng = random.new(1)
  timed("{item_count} appends, each of a newly parsed condition", () => {
    for value in 0..item_count {
      text = "o{rng.below(16)} and not o{rng.below(16)} or not o{rng.below(16)}"
      list.append(value, options.condition(text))
    }
  })

  pass_every_item(edit list)

  basic = options.configuration([])
  var plain = list.edition(basic)
  timed("{4 * round_count} edits", () => {
    for _ in 0..round_count { edit_round(edit list, edit rng, edit plain) }
  })

  if list.edition(basic) != plain { panic("the edits went wrong") }

  full = options.configuration(options.names)
  timed("{round_count} translations", () => {
    for _ in 0..round_count { _ = list.translate(basic, rng.below(plain.size), full) }
  })

  timed("the shortest and longest, with {list.condition_count()} conditions", () => {
    for found in [list.shortest(), list.longest()] {
      if list.edition(found.configuration).size != found.size { panic("a size is wrong") }
    }
  })

  // Parity has the longest text of any condition.
  var parity = options.condition("never")
  for name in options.names {
    option = options.on(name)
    parity = parity.or_else(option).and_also(parity.and_also(option).negated())
  }

  timed("writing and reading the longest condition", () => {
    if options.condition("{parity}") != parity { panic("it didn't read back") }
  })

  change_the_range(edit list)
}
