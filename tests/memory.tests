// A proof can't tell a shared condition from an equal copy of it, so these tests limit memory.
import sim
import tasks
import variants { VariantList }
import ./numbered { numbered_options }

// With 16 options a condition takes 8 KB, so a copy for each item would take 2.4 MB.
const item_count = 300
const memory_limit = 1 << 20

// Each call that gives an item a condition.
type Edit = append | insert | remove | replace | reuse

fn empty_list() -> VariantList<Int> { VariantList<Int>.new(numbered_options(16)) }

// Adds an item, whose condition is newly made, but equivalent to those of the items before it.
fn add_item(edit list: VariantList<Int>, kind: Edit) {
  (basic, condition) = (list.options.configuration([]), list.options.on("o0"))
  last = list.size(basic)
  match kind {
    :append => list.append(0, condition)
    :insert => list.insert(basic, last, 0, :here_and(condition))
    :remove => {
      list.append(0, list.options.always())
      list.remove(basic, last, :here_and(condition))
    }
    :replace => {
      list.append(0, list.options.always())
      list.replace(basic, last, 1, :here_and(condition))
    }
    :reuse => {
      list.append(0, condition)
      list.reuse(basic, last, list.options.configuration(["o0"]), last, :only_here)
    }
  }
}

test "items with equivalent conditions share one copy in memory" {
  kind = each(Edit.all)
  expect tasks.isolated(limits: tasks.Limits { memory: memory_limit }, () => {
    var list = empty_list()
    for _ in 0..item_count { add_item(edit list, kind) }
    list.item_count()
  }) == item_count
}

// Without this, "items with equivalent conditions share one copy in memory" would go on passing if
// `memory_limit` no longer noticed copies.
test "as many different conditions don't fit in that memory" {
  sim.allow_panics(1)
  expect tasks.isolated(limits: tasks.Limits { memory: memory_limit }, () => {
    var list = empty_list()
    for n in 0..item_count {
      names_on =
        List.filled_by(15, bit => bit).filter(bit => (n >> bit) & 1 == 1).map(bit => "o{bit + 1}")
      list.append(0, list.options.on("o0").or_else(list.options.configuration(names_on).exactly()))
    }
  }) fails tasks.StopReport { reason: :memory, .. }
}

type Change = withdraw | offer | add_option | retire_option

// A change needs a few MB while it runs, and a copy for each of these items would take 12 or more.
test "items still share one copy of their condition after a change of range" {
  change = each(Change.all)
  expect tasks.isolated(limits: tasks.Limits { memory: 8 << 20 }, () => {
    var list = empty_list()
    if change is :add_option { list.retire_option("o15", :keep_off) }
    if change is :offer { list.withdraw(list.options.on("o1")) }
    for _ in 0..3000 { add_item(edit list, :append) }
    match change {
      :withdraw => list.withdraw(list.options.on("o1"))
      :offer => _ = list.offer(list.options.always(), ["o1"])
      :add_option => list.add_option("o15")
      :retire_option => list.retire_option("o1", :keep_on)
    }

    list.condition_count()
  }) == 1
}
