// Examples of changing the range.
import variants {
  EditionSize, NoEditionLeft, NotOffered, OptionError, Options, OrderConflict, OutOfRange,
  VariantList,
}
import ./helpers { Voucher }
import ./manual {
  Manual, append, at, counts, empty_manual, expect_unchanged, here_and, not_one_region, reads,
  withdraw,
}

// Unlike `manual()`, this has no Level, and all of its 16 editions are still offered.
fn five_steps() -> Manual {
  var list = empty_manual("eu us uk pro")
  append(edit list, "Unpack", "always")
  append(edit list, "CE", "eu")
  append(edit list, "FCC", "us")
  append(edit list, "Calibrate", "pro")
  append(edit list, "Plug in", "always")
  list
}

// The same, with just the six editions that have exactly one region.
fn five_steps_by_region() -> Manual {
  var list = five_steps()
  withdraw(edit list, not_one_region)
  list
}

fn offer(edit list: Manual, condition: Str, names: [Str]) -> Int {
  list.offer(list.options.condition(condition), names)
}

fn offered(list: Manual) -> List<Text> {
  list.options.configurations().filter(edition => edition.meets(list.range())).map(each => "{each}")
}

test "at first every edition is offered" {
  list = five_steps()
  expect list.range() == list.options.always()
}

test "the shortest and longest are among the offered editions" {
  list = five_steps_by_region()
  expect offered(list) == ["[eu]", "[us]", "[uk]", "[eu, pro]", "[us, pro]", "[uk, pro]"]
  expect list.shortest() == EditionSize { configuration: at(list, "uk"), size: 2 }
  expect list.longest() == EditionSize { configuration: at(list, "eu pro"), size: 4 }
}

test "if every edition is empty, the first that's offered is the shortest and the longest" {
  var list = empty_manual("eu us uk pro")
  withdraw(edit list, "not us")
  expect list.shortest() == EditionSize { configuration: at(list, "us"), size: 0 }
  expect list.longest() == list.shortest()
}

test "an edition that isn't offered reads and translates as an empty list" {
  list = five_steps_by_region()
  (eu, both) = (at(list, "eu"), at(list, "eu us"))
  expect list.size(both) == 0 and list.edition(both).is_empty()
  expect list.get(both, 0) is none and list.condition_at(both, 0) is none
  expect list.translate(eu, 0, both) == :missing(0)
  expect list.translate(both, 0, eu) fails OutOfRange { position: 0, size: 0 }
  expect list.translate_gap(eu, 2, both) == 0 and list.translate_gap(both, 0, eu) == 3
}

test "an edit through an edition that isn't offered is refused, whatever its position" {
  var list = five_steps_by_region()
  (edition, position) = (at(list, "eu us"), each(-1, 0, 9))
  expect list.insert(edition, position, "New", :everywhere) fails NotOffered { edition }
  expect list.remove(edition, position, :everywhere) fails NotOffered { edition }
  expect list.replace(edition, position, "New", :everywhere) fails NotOffered { edition }
  expect list.move(edition, position, position, :everywhere) fails NotOffered { edition }
  expect_unchanged(list, five_steps_by_region())
}

test "appends and scopes reach only offered editions" {
  var list = five_steps_by_region()
  append(edit list, "Both", "eu and us")
  expect list.item_count() == 5

  list.insert(at(list, "uk"), 0, "Read this", :everywhere)
  expect list.condition_at(at(list, "uk"), 0) == list.range()
  expect list.size(at(list, "eu us")) == 0 and counts(list) == (6, 6, 4)
}

test "only an offered edition can block a move, or keep an item stored" {
  var list = five_steps()
  expect list.move(at(list, "eu pro"), 1, 2, :only_here) fails OrderConflict { .. }

  withdraw(edit list, not_one_region)
  list.move(at(list, "eu pro"), 1, 2, :only_here)
  expect reads(list, "eu pro") == "Unpack, Calibrate, CE, Plug in"
  for other in ["eu", "us", "uk", "us pro", "uk pro"] {
    expect reads(list, other) == reads(five_steps(), other)
  }

  list.remove(at(list, "eu"), 1, here_and(list, "eu and not us and not uk"))
  expect counts(list) == (4, 4, 3)
}

test "a withdrawal drops what only its editions had, and merges conditions that now agree" {
  var list = five_steps()
  append(edit list, "Both", "eu and us")
  append(edit list, "Recycle", "not us and not uk")
  expect counts(list) == (7, 7, 6)
  withdraw(edit list, not_one_region)
  expect counts(list) == (6, 6, 4)
}

test "a description leaves out the range, and names options that are on" {
  var list = five_steps()
  append(edit list, "Both", "eu and us")
  append(edit list, "Recycle", "not us and not uk")
  withdraw(edit list, not_one_region)
  expect list.entries().map(entry => list.describe(entry.condition))
    == ["always", "eu", "us", "pro", "always", "eu"]
  expect list.describe(list.options.condition("not (us or uk or pro)")) == "eu and not pro"
  expect list.describe(list.options.condition("eu and us")) == "never"
  expect list.describe(list.options.condition("not eu")) == "us or uk"
  expect "{list.entries()[1].condition}" == "eu and not us and not uk"
}

test "editions may be withdrawn again, but not the last of them" {
  var list = five_steps_by_region()
  withdraw(edit list, each(not_one_region, "never"))
  expect_unchanged(list, five_steps_by_region())

  withdraw(edit list, "uk")
  before = copy list
  expect list.withdraw(list.options.condition("eu or us")) fails NoEditionLeft {}
  expect_unchanged(list, before)
}

test "an edition that's offered again is a copy of its model, and nothing of its own comes back" {
  var list = five_steps_by_region()
  list.replace(at(list, "uk"), 1, "BS plug", :here_and(list.options.on("uk")))
  expect list.entries().size == 6
  withdraw(edit list, "uk")
  expect list.entries().size == 5

  expect offer(edit list, "uk and not eu", ["eu", "uk"]) == 2
  expect reads(list, "uk") == "Unpack, CE, Plug in"
  expect list.item_count() == 5 and list.translate(at(list, "uk"), 1, at(list, "eu")) == :at(1)
}

test "an offer skips editions that are offered, or whose models aren't" {
  var list = five_steps_by_region()
  expect offer(edit list, "always", []) == 0
  expect offer(edit list, "always", ["pro"]) == 0
  expect offer(edit list, "eu and not us and not uk", ["eu", "us"]) == 0
  expect_unchanged(list, five_steps_by_region())
}

test "naming an option twice in an offer is the same as naming it once" {
  var list = five_steps_by_region()
  expect offer(edit list, "eu and us", ["us", "us"]) == 2
  expect reads(list, "eu us") == "Unpack, CE, Plug in"
}

test "an offer with an unknown name changes nothing" {
  var list = five_steps_by_region()
  withdraw(edit list, "uk")
  before = copy list
  expect list.offer(list.options.on("uk"), ["tall"]) fails :unknown("tall")
  expect list.offer(list.options.on("uk"), ["uk", "tall"]) fails :unknown("tall")
  expect_unchanged(list, before)
}

test "a new option doubles each offered edition" {
  var list = five_steps_by_region()
  list.add_option("ca")
  expect list.options == Options.new(["eu", "us", "uk", "pro", "ca"])
  expect offered(list).size == 12 and counts(list) == (5, 5, 4)
  expect reads(list, each("us", "us ca")) == "Unpack, FCC, Plug in"
}

test "a new region starts as a copy of an old one, and can then differ" {
  var list = five_steps_by_region()
  list.add_option("ca")
  withdraw(edit list, "ca")
  expect offer(edit list, "ca and not us", ["us", "ca"]) == 2
  expect offered(list)[6..] == ["[ca]", "[pro, ca]"]
  expect offer(edit list, "ca and not us", ["us", "ca"]) == 0
  expect list.item_count() == 5 and list.translate(at(list, "ca"), 1, at(list, "us")) == :at(1)

  list.replace(at(list, "ca"), 1, "ICES", :here_and(list.options.on("ca")))
  expect reads(list, "ca") == "Unpack, ICES, Plug in"
    and reads(list, "us") == "Unpack, FCC, Plug in"
}

test "a repeated, bad or seventeenth name changes nothing" {
  var list = five_steps_by_region()
  withdraw(edit list, "uk")
  before = copy list
  expect list.add_option("eu") fails :repeated("eu")
  expect list.add_option("not") fails :bad_name("not")
  expect_unchanged(list, before)

  for number in 0..12 { list.add_option("o{number}") }
  full = copy list
  expect list.add_option("o12") fails :too_many(17)
  expect_unchanged(list, full)
  expect reads(list, "us pro o0 o11") == "Unpack, FCC, Calibrate, Plug in"
}

test "retiring an option keeps the editions that had it off" {
  var list = five_steps_by_region()
  list.retire_option("pro", :keep_off)
  expect list.options == Options.new(["eu", "us", "uk"])
  expect offered(list) == ["[eu]", "[us]", "[uk]"] and counts(list) == (4, 4, 3)
  expect reads(list, "uk") == "Unpack, Plug in"
}

test "retiring an option keeps the editions that had it on" {
  var list = five_steps_by_region()
  list.retire_option("pro", :keep_on)
  expect offered(list) == ["[eu]", "[us]", "[uk]"] and counts(list) == (5, 5, 3)
  expect reads(list, "uk") == "Unpack, Calibrate, Plug in"
}

test "the options after a retired one keep their order and their meanings" {
  var list = five_steps_by_region()
  list.retire_option("eu", :keep_on)
  expect list.options == Options.new(["us", "uk", "pro"])
  expect offered(list) == ["[]", "[pro]"] and counts(list) == (4, 4, 2)
  expect reads(list, "pro") == "Unpack, CE, Calibrate, Plug in"
}

test "every option can be retired, which leaves a plain list" {
  var list = five_steps()
  for name in ["us", "pro", "eu", "uk"] { list.retire_option(name, :keep_on) }
  expect offered(list) == ["[]"] and counts(list) == (5, 5, 1)
}

test "retiring an unknown option, or keeping a setting that isn't offered, changes nothing" {
  var list = five_steps_by_region()
  withdraw(edit list, "uk")
  before = copy list
  expect list.retire_option("uk", :keep_on) fails NoEditionLeft {}
  expect list.retire_option("tall", :keep_off) fails OptionError.unknown("tall")
  expect_unchanged(list, before)
}

test "the range can change even if the values can't be copied" {
  var list = VariantList<Voucher>.new(Options.new(["pro"]))
  list.append(Voucher { code: 7 }, list.options.on("pro"))
  list.add_option("ca")
  list.withdraw(list.options.on("ca"))
  expect list.offer(list.options.always(), ["ca"]) == 2
  list.retire_option("pro", :keep_on)
  expect list.get(list.options.configuration(["ca"]), 0)?.code == 7
}

test "a refusal says what was wrong" {
  expect "{NotOffered { edition: at(five_steps(), "eu us") }}"
    == "the edition [eu, us] isn't offered"
  expect "{NoEditionLeft {}}" == "no edition would be left"
}
