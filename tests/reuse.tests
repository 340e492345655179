// Examples of reusing an item, on a manual that's sold for exactly one of three regions.
import variants {
  AlreadyPresent, NotOffered, Options, OutOfRange, ReuseConflict, Scope, VariantList,
}
import ./helpers { Voucher }
import ./manual {
  Manual, append, at, counts, empty_manual, expect_unchanged, here_and, manual, reads,
}

fn stored(list: Manual) -> Text { list.entries().map(entry => entry.value).join(", ") }

test "a removed item comes back as the same item, so a correction reaches it" {
  var list = manual()
  (eu, uk) = (at(list, "eu"), at(list, "uk"))
  list.remove(uk, 1, here_and(list, "uk"))
  list.reuse(uk, 1, eu, 2, here_and(list, "uk"))
  expect reads(list, "uk pro") == "Unpack, Level, Calibrate, Plug in"
  expect counts(list) == (6, 6, 4)

  list.replace(eu, 2, "Align", :everywhere)
  expect list.edition(at(list, each("eu", "us", "uk", "eu pro", "us pro", "uk pro"))).has("Align")
}

test "a reuse reaches no further than its scope, and translations find the item" {
  var list = manual()
  (eu, uk) = (at(list, "eu"), at(list, "uk"))
  list.reuse(uk, 1, eu, 1, :only_here)
  expect reads(list, "uk") == "Unpack, CE, Level, Plug in"
  expect reads(list, "uk pro") == reads(manual(), "uk pro")
  expect list.translate(uk, 1, eu) == :at(1)
  expect list.translate(uk, 1, at(list, "uk pro")) == :missing(1)
}

test "a reused item can go after one that's stored later" {
  var list = manual()
  list.reuse(at(list, "us"), 2, at(list, "eu"), 1, here_and(list, "us"))
  expect reads(list, "us pro") == "Unpack, FCC, CE, Level, Calibrate, Plug in"
  expect reads(list, "eu") == "Unpack, CE, Level, Plug in"
}

test "a reused item can go before one that's stored earlier" {
  var list = manual()
  list.reuse(at(list, "eu"), 1, at(list, "us"), 1, here_and(list, "eu"))
  expect reads(list, "eu") == "Unpack, FCC, CE, Level, Plug in"
  expect reads(list, "us") == reads(manual(), "us")
}

test "the editions that gain the item share the source's value, and the others keep theirs" {
  var list = manual()
  list.replace(at(list, "eu pro"), 1, "CE Pro", :only_here)
  list.reuse(at(list, "uk"), 1, at(list, "eu pro"), 1, :everywhere)
  expect list.get(at(list, "eu"), 1) == "CE"
  expect list.get(at(list, each("us", "uk", "eu pro", "us pro", "uk pro")), 1) == "CE Pro"
  expect reads(list, "us") == "Unpack, CE Pro, FCC, Level, Plug in"
  expect reads(list, "eu us") == ""
  expect counts(list) == (6, 7, 5)
}

test "an item can be reused at the end" {
  var list = manual()
  append(edit list, "Register", "eu")
  append(edit list, "Warranty", "us")
  list.reuse(at(list, "us"), 5, at(list, "eu"), 4, here_and(list, "us"))
  expect reads(list, "us") == "Unpack, FCC, Level, Plug in, Warranty, Register"
  expect list.item_count() == 8
}

test "the edition, the source's position, the position and the item are checked in that order" {
  var list = manual()
  (eu, uk, both) = (at(list, "eu"), at(list, "uk"), at(list, "eu us"))
  expect list.reuse(both, 9, eu, 9, :everywhere) fails NotOffered { edition: both }
  expect list.reuse(uk, 9, eu, 4, :everywhere) fails OutOfRange { position: 4, size: 4 }
  expect list.reuse(uk, 0, both, 0, :everywhere) fails OutOfRange { position: 0, size: 0 }
  expect list.reuse(uk, 4, eu, 2, :everywhere) fails OutOfRange { position: 4, size: 3 }
  expect list.reuse(uk, 1, eu, 2, :everywhere) fails AlreadyPresent { position: 1 }
  expect_unchanged(list, manual())
}

test "a position that's far out of range is refused" {
  var list = manual()
  (eu, uk) = (at(list, "eu"), at(list, "uk"))
  position = each(Int.min_value(), -1, Int.max_value())
  expect list.reuse(uk, 1, eu, position, :everywhere) fails OutOfRange { position, size: 4 }
  expect list.reuse(uk, position, eu, 1, :everywhere) fails OutOfRange { position, size: 3 }
}

// [uk] reads A, B, and [us] has two items between those. CE is stored at `index`, for [eu] alone.
fn with_hidden_items(index: Size) -> Manual {
  var list = empty_manual("eu us uk")
  var steps: List<(Str, Str)> = [("A", "uk"), ("x", "us"), ("y", "us"), ("B", "uk")]
  steps.insert(index, ("CE", "eu"))
  for (value, region) in steps { list.append(value, at(list, region).exactly()) }
  list
}

test "among other editions' items, a reused item goes as near as it can to where it was" {
  (index, expected) = each((0, "A, CE, x, y, B"), (2, "A, x, CE, y, B"), (4, "A, x, y, CE, B"))
  var list = with_hidden_items(index)
  list.reuse(at(list, "uk"), 1, at(list, "eu"), 0, :everywhere)
  expect reads(list, "uk") == "A, CE, B" and stored(list) == expected
  expect reads(list, "us") == expected.replace("A, ", "").replace(", B", "")
}

test "in an empty edition, a reused item stays where it was" {
  var list = with_hidden_items(2)
  list.reuse(at(list, ""), 0, at(list, "eu"), 0, :only_here)
  expect reads(list, "") == "CE" and stored(list) == "A, x, CE, y, B"
}

test "a reuse is refused if it would reorder an edition that has the item, in scope or not" {
  var list = manual()
  (eu, uk) = (at(list, "eu"), at(list, "uk"))
  scope = each(Scope.only_here, Scope.everywhere)
  expect list.reuse(uk, each(0, 2, 3), eu, 1, scope) fails ReuseConflict { edition: eu }
  expect_unchanged(list, manual())
}

test "a reuse can't pass a hidden item either, and names the edition that has both" {
  var list = manual()
  (eu, eu_pro, uk) = (at(list, "eu"), at(list, "eu pro"), at(list, "uk"))
  list.insert(eu_pro, 2, "CE annex", :only_here)
  list.insert(uk, 1, "UKCA", :only_here)
  before = copy list
  expect list.reuse(uk, 2, eu, 1, :everywhere) fails ReuseConflict { edition: eu_pro }
  expect_unchanged(list, before)
}

test "an item can be reused even if its value can't be copied" {
  var list = VariantList<Voucher>.new(Options.new(["pro"]))
  (basic, pro) = (list.options.configuration([]), list.options.configuration(["pro"]))
  list.append(Voucher { code: 7 }, pro.exactly())
  list.reuse(basic, 0, pro, 0, :only_here)
  expect list.get(basic, 0)?.code == 7
}

test "a refusal says what was wrong" {
  expect "{AlreadyPresent { position: 1 }}" == "the edition already has the item, at position 1"
  expect "{ReuseConflict { edition: at(manual(), "eu") }}"
    == "reusing the item there would reorder the edition [eu], which already has it"
}
