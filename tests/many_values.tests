// One item can have a value for each edition, as a part number or an exam's code does. A proof
// can't see time or memory, so these tests limit them. In a test, CPU time is counted in steps.
import tasks
import variants { Configuration, Scope, VariantList }
import ./numbered { numbered_options }

// The last editions' conditions are the largest, at 8 KB each.
fn last_editions(count: Size) -> List<Configuration> {
  copy numbered_options(16).configurations().last_items(count)
}

// Returns a list of one item, whose value in each of these editions is that edition's index.
fn numbered_in(editions: [Configuration]) -> VariantList<Int> {
  var list = VariantList<Int>.new(numbered_options(16))
  list.append(-1, list.options.always())
  for value, edition in editions { list.replace(edition, 0, value, :only_here) }
  list
}

test "thousands of editions can each be given their own value, in a short time" {
  editions = last_editions(2000)
  expect tasks.isolated(limits: tasks.Limits { cpu: :total(10s) }, () => {
    list = numbered_in(editions)
    editions.filter_map(edition => list.get(edition, 0).map(value => value))
  }) == List.filled_by(editions.size, value => value)
}

type Edit = insert | remove | replace | move | reuse

// A scope that has one edition, two that are far apart, or a quarter of them all.
type Reach = one | two | quarter

// Makes an edit that reaches the item's value in this edition, and none of its other numbers.
fn make_edit(edit list: VariantList<Int>, kind: Edit, reach: Reach, through: Configuration) {
  scope: Scope = match reach {
    :one => :only_here
    :two => :here_and(list.options.configuration([]).exactly())
    :quarter => :here_and(list.options.condition("o0 and not o15"))
  }

  match kind {
    :insert => list.insert(through, 0, -2, scope)
    :remove => list.remove(through, 0, scope)
    :replace => list.replace(through, 0, -2, scope)
    :move => {
      list.insert(through, 1, -2, scope)
      list.move(through, 0, 1, scope)
    }
    :reuse => {
      list.remove(through, 0, scope)
      list.reuse(through, 0, list.options.configuration(["o1"]), 0, scope)
    }
  }
}

// An edit that made the item's other conditions again would add 1.6 MB to each copy.
test "an edit leaves alone the values that it doesn't reach, so copies for undo share them" {
  (kind, reach) = (each(Edit.all), each(Reach.all))
  editions = last_editions(200)
  expect tasks.isolated(limits: tasks.Limits { memory: 4 << 20 }, () => {
    var list = numbered_in(editions), past = List<VariantList<Int>>()
    for through in editions[..10] {
      past.push(list)
      make_edit(edit list, kind, reach, through)
    }

    past.size
  }) == 10
}
