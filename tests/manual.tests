// The manual that several files' examples start from, which is sold for exactly one of three
// regions.
import variants { Configuration, Options, VariantList }

pub type Manual = VariantList<Text>

pub fn manual() -> Manual {
  var list = VariantList<Text>.new(Options.new(["eu", "us", "uk", "pro"]))
  list.withdraw(
    list.options.condition("eu and us or eu and uk or us and uk or not (eu or us or uk)")
  )
  append(edit list, "Unpack", "always")
  append(edit list, "CE", "eu")
  append(edit list, "FCC", "us")
  append(edit list, "Level", "always")
  append(edit list, "Calibrate", "pro")
  append(edit list, "Plug in", "always")
  list
}

pub fn append(edit list: Manual, value: Str, condition: Str) {
  list.append(value, list.options.condition(condition))
}

pub fn at(list: Manual, names_on: Str) -> Configuration {
  list.options.configuration(names_on.words().list())
}

pub fn reads(list: Manual, names_on: Str) -> Text { list.edition(at(list, names_on)).join(", ") }
