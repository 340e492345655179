// Answers that the package's rules imply, but that are easy to guess wrongly.
import variants { OrderConflict, OutOfRange, ReuseConflict }
import ./manual { Manual, append, at, counts, empty_manual, here_and, manual, reads, withdraw }

test "an item's equal values stay separate entries" {
  var list = manual()
  list.replace(at(list, "eu pro"), 0, "Open", here_and(list, "pro"))
  list.replace(at(list, "eu"), 0, "Open", here_and(list, "not pro"))
  expect counts(list) == (6, 7, 5)
  expect list.entries()[..2].map(entry => "{entry.value}: {list.describe(entry.condition)}")
    == ["Open: pro", "Open: not pro"]
}

test "a restored item has the source's value, though an edition in scope that kept it has another" {
  var list = manual()
  uk = at(list, "uk")
  list.replace(uk, 1, "Level UK", here_and(list, "uk"))
  list.remove(uk, 1, :only_here)
  list.reuse(uk, 1, at(list, "eu"), 2, here_and(list, "uk"))
  expect reads(list, "uk") == "Unpack, Level, Plug in"
  expect reads(list, "uk pro") == "Unpack, Level UK, Calibrate, Plug in"
  expect list.translate(uk, 1, at(list, "uk pro")) == :at(1)
}

test "a reused item stays when its source is withdrawn" {
  var list = manual()
  list.reuse(at(list, "uk"), 1, at(list, "eu"), 1, here_and(list, "uk"))
  withdraw(edit list, "eu")
  expect reads(list, "uk") == "Unpack, CE, Level, Plug in"
  expect list.describe(try list.condition_at(at(list, "uk"), 1)) == "uk"
  expect list.item_count() == 6 and list.condition_count() == 4
}

test "a move checks its position before its target" {
  var list = manual()
  expect list.move(at(list, "uk"), 7, 9, :everywhere) fails OutOfRange { position: 7, size: 3 }
  expect list.move(at(list, "uk"), 0, 9, :everywhere) fails OutOfRange { position: 9, size: 3 }
}

test "a configuration is accepted again once the list has the same options again" {
  var list = manual()
  kept = at(list, "eu pro")
  list.retire_option("pro", :keep_off)
  list.add_option("pro")
  expect list.edition(kept) == ["Unpack", "CE", "Level", "Plug in"]
  expect list.item_count() == 5
}

test "an insert into an empty edition goes last in the others" {
  var list = empty_manual("a")
  append(edit list, "A", "a")
  append(edit list, "B", "a")
  list.insert(at(list, ""), 0, "Title", :everywhere)
  expect reads(list, "") == "Title" and reads(list, "a") == "A, B, Title"
}

// Returns a list that stores A, B and P in this order. Only [] has B, and only [a] has P.
fn stored_as(order: Str, condition_of_a: Str) -> Manual {
  var list = empty_manual("a")
  for value in order.words() {
    condition = match value {
      "A" => condition_of_a
      "B" => "not a"
      else => "a"
    }

    append(edit list, value, condition)
  }

  list
}

test "a move is refused if the item would pass a hidden one that shares an edition with it" {
  var list = stored_as("A P B", "always")
  expect list.move(at(list, ""), 0, 1, :only_here) fails OrderConflict { edition: at(list, "a") }
}

test "the same order is allowed if the other item moves, or the hidden one is stored later" {
  (order, position, target) = each(("A P B", 1, 0), ("A B P", 0, 1))
  var list = stored_as(order, "always")
  list.move(at(list, ""), position, target, :only_here)
  expect reads(list, "") == "B, A" and reads(list, "a") == "A, P"
}

test "a reuse is refused if the item would pass a hidden one that shares an edition with it" {
  var list = stored_as("A P B", "a")
  source = at(list, "a")
  expect list.reuse(at(list, ""), 1, source, 0, :only_here) fails ReuseConflict { edition: source }
}

test "the same reuse is allowed if the hidden item is stored later" {
  var list = stored_as("A B P", "a")
  list.reuse(at(list, ""), 1, at(list, "a"), 0, :only_here)
  expect reads(list, "") == "B, A" and reads(list, "a") == "A, P"
}
