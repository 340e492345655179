// The traps that README.md warns of, apart from the one about speed, and that its advice works.
import variants { ReuseConflict }
import ./manual { append, at, manual, reads }

test "moving an item back can leave another edition in a new order" {
  var list = manual()
  list.move(at(list, "uk"), 1, 2, :everywhere)
  list.move(at(list, "uk"), 2, 1, :everywhere)
  expect reads(list, "uk") == "Unpack, Level, Plug in"
  expect reads(list, "eu pro") == "Unpack, CE, Calibrate, Level, Plug in"
}

test "going back to a copy undoes a move in every edition" {
  var list = manual()
  before = copy list
  list.move(at(list, "uk"), 1, 2, :everywhere)
  expect list.entries() != manual().entries()
  list = before
  expect list.entries() == manual().entries()
}

test "an item that's appended before its edition is offered is lost, as the range foretells" {
  var list = manual()
  list.add_option("ca")
  canada = list.options.on("ca")
  list.withdraw(canada)
  expect not canada.and_also(list.range()).can_be_met()
  list.append("Canada notice", canada)
  expect list.offer(list.options.condition("ca and not us"), ["us", "ca"]) == 2
  expect reads(list, "ca") == "Unpack, FCC, Level, Plug in"
  expect list.item_count() == 6

  expect canada.and_also(list.range()).can_be_met()
  list.append("Canada notice", canada)
  expect reads(list, "ca") == "Unpack, FCC, Level, Plug in, Canada notice"
}

test "if a hidden item blocks a reuse, it can go elsewhere and its neighbour can be moved" {
  var list = manual()
  (eu, uk) = (at(list, "eu"), at(list, "uk"))
  list.remove(uk, 1, :only_here)
  list.insert(uk, 1, "Fuse", :only_here)
  expect list.reuse(uk, 2, eu, 2, :only_here) fails ReuseConflict { edition: at(list, "eu pro") }

  list.reuse(uk, 1, eu, 2, :only_here)
  list.move(uk, 2, 1, :only_here)
  expect reads(list, "uk") == "Unpack, Fuse, Level, Plug in"
  for other in list.options.configurations() {
    if other != uk { expect list.edition(other) == manual().edition(other) }
  }
}
