fn numbered_options(count: Size) -> Options {
  names = List.filled_by(count, n => "o{n}")
  Options.new(names.map(name => name[..]))
}

test "a configuration has the options that were named, in any order" {
  options = Options.new(["pro", "metric", "größe"])
  chosen = options.configuration(["größe", "pro", "pro"])
  expect chosen == options.configuration(["pro", "größe"])
  expect chosen.is_on("pro") and not chosen.is_on("metric")
  expect "{chosen}" == "[pro, größe]"
}

test "configurations are listed in binary order" {
  expect Options.new(["a", "b"]).configurations().map(c => "{c}") == ["[]", "[a]", "[b]", "[a, b]"]
  expect Options.new([]).configurations().size == 1
}

test "a misspelled option is refused" {
  options = Options.new(["pro"])
  expect options.configuration(["Pro"]) fails :unknown("Pro")
  expect options.configuration([]).is_on("pr") fails :unknown("pr")
  expect options.on("") fails :unknown("")
}

test "a name that a condition couldn't spell is refused" {
  name = each("", "two words", "tab\t", "f(x)", "and", "or", "not", "always", "never")
  expect Options.new(["pro", name]) fails :bad_name(name)
}

test "options are few, and all different" {
  expect Options.new(["a", "b", "a"]) fails :repeated("a")
  expect numbered_options(16).configuration_count() == 65_536
  expect numbered_options(17) fails :too_many(17)
}

test "an option's condition is met where the option is on" {
  options = numbered_options(each(1, 5, 6, 7, 9))
  for name in options.names {
    condition = options.on(name)
    expect options.configurations().all(c => c.meets(condition) == c.is_on(name))
  }
}

test "equivalent conditions are equal" {
  options = numbered_options(each(2, 8))
  (a, b) = (options.on("o0"), options.on(options.names[options.names.size - 1]))
  expect a.and_also(b).negated() == b.negated().or_else(a.negated())
  expect a.or_else(a.negated()) == options.always()
  expect a.and_also(b) != a.or_else(b)
  expect a.can_be_met() and not a.and_also(a.negated()).can_be_met()
}

test "only one configuration meets its exact condition" {
  options = numbered_options(7)
  chosen = options.configuration(["o1", "o6"])
  expect options.configurations().filter(c => c.meets(chosen.exactly())) == [chosen]
}
