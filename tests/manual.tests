// The manual that several files' examples start from, and helpers that let those examples give
// editions and conditions as text.
import variants { Configuration, Options, Scope, VariantList }

pub type Manual = VariantList<Text>

pub const not_one_region = "eu and us or eu and uk or us and uk or not (eu or us or uk)"

// Returns a manual that's sold for exactly one of three regions, in a basic and a pro edition.
pub fn manual() -> Manual {
  var list = empty_manual("eu us uk pro")
  withdraw(edit list, not_one_region)
  append(edit list, "Unpack", "always")
  append(edit list, "CE", "eu")
  append(edit list, "FCC", "us")
  append(edit list, "Level", "always")
  append(edit list, "Calibrate", "pro")
  append(edit list, "Plug in", "always")
  list
}

pub fn empty_manual(names: Str) -> Manual { Manual.new(Options.new(names.words().list())) }

pub fn append(edit list: Manual, value: Str, condition: Str) {
  list.append(value, list.options.condition(condition))
}

pub fn withdraw(edit list: Manual, condition: Str) {
  list.withdraw(list.options.condition(condition))
}

pub fn at(list: Manual, names_on: Str) -> Configuration {
  list.options.configuration(names_on.words().list())
}

pub fn here_and(list: Manual, condition: Str) -> Scope {
  :here_and(list.options.condition(condition))
}

pub fn reads(list: Manual, names_on: Str) -> Text { list.edition(at(list, names_on)).join(", ") }

// Returns how many items, entries and conditions are stored.
pub fn counts(list: Manual) -> (Int, Int, Int) {
  (list.item_count(), list.entries().size, list.condition_count())
}

pub fn expect_unchanged(list: Manual, before: Manual) {
  expect list.options == before.options and list.range() == before.range()
  expect list.entries() == before.entries() and counts(list) == counts(before)
}
