// Checks descriptions against their rules, by trying every way of making them shorter or plainer.
import random
import variants { Condition, Options, VariantList }
import ./helpers { met_by, without }
import ./numbered { numbered_options }

fn list_offering(range: Condition) -> VariantList<Int> {
  var list = VariantList<Int>.new(range.options)
  list.withdraw(range.negated())
  list
}

fn picked(list: VariantList<Int>, text: Str) -> Condition {
  list.options.condition(text).and_also(list.range())
}

fn expect_well_described(list: VariantList<Int>, condition: Condition) {
  (text, wanted) = (list.describe(condition), condition.and_also(list.range()))
  expect picked(list, text) == wanted
  expect list.describe(wanted) == text
  expect list.describe(wanted.or_else(list.range().negated())) == text
  expect (text == "always") == (wanted == list.range())
  expect (text == "never") == not wanted.can_be_met()
  if text == "always" or text == "never" { return }

  expect not text.contains("(")
  terms = text.split_text(" or ").list()
  for at, term in terms {
    others = picked(list, (without(terms, at) + ["never"]).join(" or "))
    expect others != wanted

    // These are all the options that the term could name without losing an edition.
    own = wanted.and_also(others.negated())
    nameable = list.options.names.filter(name => own.and_also(list.options.on(name)) == own)
    settings = term.split_text(" and ").list()
    for skipped, setting in settings {
      rest = without(settings, skipped) + ["always"]
      expect others.or_else(picked(list, rest.join(" and "))) != wanted
      if setting.starts_with("not ") {
        expect others.or_else(picked(list, (rest + nameable).join(" and "))) != wanted
      }
    }
  }
}

test "every condition over three options is well described, in every range" {
  options = numbered_options(3)
  conditions = List.filled_by(256, bits => met_by(options, edition => (bits >> edition) & 1 == 1))
  for range in conditions[1..] {
    list = list_offering(range)
    for condition in conditions {
      if condition.and_also(range) == condition { expect_well_described(list, condition) }
    }
  }
}

test "conditions over more options are well described, in wide and narrow ranges" (seed: u64) {
  var rng = random.new(seed)
  options = numbered_options(4 + rng.below(4))
  (kept, width, share) = (rng.below(options.configuration_count()), rng.below(9), rng.below(7))
  list = list_offering(met_by(options, edition => edition == kept or rng.below(8) < width))
  expect_well_described(list, met_by(options, _ => rng.below(8) <= share))
}

// The first term that's found is `not y`, for []. The second is `not x`, and covers [] too.
test "a `not` is replaced if other alternatives cover the editions that needed it" {
  options = Options.new(["x", "y", "a"])
  list = list_offering(options.condition("not a and (not x or y) or a and x and not y"))
  expect list.describe(options.condition("not (x and y)")) == "a or not x"
}

test "with the most options, each for a region, a region is described by its name" {
  options = numbered_options(16)
  var range = options.condition("never")
  for name in options.names {
    range = range.or_else(options.configuration([name]).exactly())
  }

  list = list_offering(range)
  for name in options.names {
    others = options.names.filter(other => other != name).join(" or ")
    expect list.describe(options.condition("not ({others})")) == name
    expect list.describe(options.on(name).negated()) == others
  }
}
