import ./tests/helpers { met_by }
import ./tests/numbered { numbered_options }

test "a configuration has the options that were named, in any order" {
  options = Options.new(["pro", "metric", "größe"])
  chosen = options.configuration(["größe", "pro", "pro"])
  expect chosen == options.configuration(["pro", "größe"])
  expect chosen.is_on("pro") and not chosen.is_on("metric")
  expect "{chosen}" == "[pro, größe]"
}

test "each of the most options has a setting and a condition of its own" {
  options = numbered_options(16)
  for name in options.names {
    others = options.names.filter(other => other != name)
    (alone, without) = (options.configuration([name]), options.configuration(others))
    expect alone.names_on() == [name] and without.names_on() == others
    for other in options.names {
      expect alone.meets(options.on(other)) == (other == name)
      expect without.meets(options.on(other)) == (other != name)
    }
  }
}

test "configurations are listed in binary order" {
  expect Options.new(["a", "b"]).configurations().map(c => "{c}") == ["[]", "[a]", "[b]", "[a, b]"]
  expect Options.new([]).configurations().size == 1
}

test "a misspelled option is refused" {
  options = Options.new(["pro"])
  expect options.configuration(["Pro"]) fails :unknown("Pro")
  expect options.configuration([]).is_on("pr") fails :unknown("pr")
  expect options.on("") fails :unknown("")
}

test "a name that a condition couldn't spell is refused" {
  name = each("", "two words", "tab\t", "f(x)", "and", "or", "not", "always", "never")
  expect Options.new(["pro", name]) fails :bad_name(name)
}

test "a name may have any character but a space or a parenthesis, and reads back" {
  spaces = " \t\n\u{b}\u{c}\r\u{85}\u{a0}\u{2028}\u{3000}"
  for code in List.filled_by(256, n => n) + [0x2028, 0x3000, 0x4e2d, 0xfeff, 0x1f600] {
    c = try Char.of(u32(code))
    for name in ["{c}", "{c}pro", "pro{c}", "pro{c}{c}pro"] {
      if "{spaces}()".contains("{c}") {
        expect Options.new(["pro", name]) fails :bad_name(name)
      } else {
        expect_told_apart("pro", name)
      }
    }
  }
}

test "case matters in a name, however long it is" {
  expect_told_apart("pro", each("Pro", "And", "OR", "Not", "Always", "NEVER"))
  expect_told_apart("x".repeat(1000) + "a", "x".repeat(1000) + "A")
}

fn expect_told_apart(first: Str, second: Str) {
  options = Options.new([first, second])
  condition = options.on(first).and_also(options.on(second).negated())
  expect "{condition}" == "{first} and not {second}"
  expect options.condition("{condition}") == condition
  expect options.condition(second) == options.on(second)
}

test "a refused name's message says what's wrong with it" {
  expect "{OptionError.bad_name("a b")}" == "`a b` can't be an option's name"
  expect "{OptionError.repeated("pro")}" == "two options are named `pro`"
}

test "options are few, and all different" {
  expect Options.new(["a", "b", "a"]) fails :repeated("a")
  expect numbered_options(16).configuration_count() == 65_536
  expect numbered_options(17) fails :too_many(17)
}

test "an option's condition is met where the option is on" {
  options = numbered_options(each(1, 5, 6, 7, 9))
  for name in options.names {
    condition = options.on(name)
    expect options.configurations().all(c => c.meets(condition) == c.is_on(name))
  }
}

test "equivalent conditions are equal" {
  options = numbered_options(each(2, 8))
  (a, b) = (options.on("o0"), options.on(options.names[options.names.size - 1]))
  expect a.and_also(b).negated() == b.negated().or_else(a.negated())
  expect a.or_else(a.negated()) == options.always()
  expect a.and_also(b) != a.or_else(b)
  expect a.can_be_met() and not a.and_also(a.negated()).can_be_met()
}

test "only one configuration meets its exact condition" {
  options = numbered_options(7)
  chosen = options.configuration(["o1", "o6"])
  expect options.configurations().filter(c => c.meets(chosen.exactly())) == [chosen]
}

test "not binds tighter than and, which binds tighter than or" {
  options = Options.new(["a", "b", "c"])
  (a, b, c) = (options.on("a"), options.on("b"), options.on("c"))
  expect options.condition("not a and b or c") == a.negated().and_also(b).or_else(c)
  expect options.condition("a or b and c") == a.or_else(b.and_also(c))
  expect options.condition(" not(a or\nb)and c ") == a.or_else(b).negated().and_also(c)
  expect options.condition("not not a") == a
  expect options.condition("always") == options.always()
  expect not options.condition("never").can_be_met()
}

test "a condition may have a no-break space, as one pasted from a document does" {
  options = Options.new(["pro", "metric"])
  expect options.condition("pro\u{a0}and metric") == options.condition("pro and metric")
}

// Unicode has no spaces after U+3000.
test "any character that can't be in a name, other than a parenthesis, separates words" {
  options = Options.new(["a", "b", "c"])
  expected = options.condition("not (a or b) and c or never")
  for code in 0..=0x3000 {
    c = try Char.of(u32(code))
    if c is '(' | ')' or is_valid_name("{c}") { continue }
    text = " not ( a or b ) and c or never ".replace(" ", "{c}")
    expect options.condition(text) == expected
    expect options.condition(text.replace("{c}", "{c} {c}")) == expected
  }
}

test "a name may begin like a keyword" {
  name = each("notes", "orçado", "and-more", "always_on", "2nd")
  options = Options.new([name])
  expect options.condition("not {name} or never") == options.on(name).negated()
}

fn refusal(text: Str) -> Text {
  options = Options.new(["pro", "metric"]) catch e { panic("{e}") }
  _ = options.condition(text) catch e {
    return match e {
      scan.ParseError(error) => "{error.column}: {error.message}"
      TooDeep(_) => "too deep"
    }
  }

  "accepted"
}

test refusal {
  ""              => "1: expected an option"
  "pro and"       => "8: expected an option"
  "pro and or"    => "9: expected an option"
  "pro or metrik" => "8: no option is named `metrik`"
  "pro metric"    => "5: expected `and` or `or`"
  "pro)"          => "4: expected `and` or `or`"
  "(pro"          => "5: expected `)`"
}

test "deep parentheses are refused, and long chains aren't" {
  expect refusal("(".repeat(200) + "pro" + ")".repeat(200)) == "accepted"
  expect refusal("(".repeat(250) + "pro" + ")".repeat(250)) == "accepted"
  expect refusal("(".repeat(260) + "pro" + ")".repeat(260)) == "too deep"
  expect refusal("(".repeat(100_000)) == "too deep"
  expect refusal("not ".repeat(1000) + "pro" + " or pro".repeat(1000)) == "accepted"
}

fn reworded(text: Str) -> Text { "{Options.new(["a", "b", "c"]).condition(text)}" }

test reworded {
  "a or not a"                        => "always"
  "a and not a"                       => "never"
  "c and b or not b and c"            => "c"
  "not (b or a)"                      => "not a and not b"
  "c and (b or a)"                    => "a and c or b and c"
  "a and b or not a and c or b and c" => "a and b or not a and c"
}

test "every condition over three options reads back from its text" {
  options = numbered_options(3)
  for truth_table in 0..256 {
    condition = met_by(options, edition => (truth_table >> edition) & 1 == 1)
    expect options.condition("{condition}") == condition
  }
}

type Numbers = List<u8> where it.size <= 64

test "a condition over eight options reads back from its text" (numbers: Numbers) {
  options = numbered_options(8)
  condition = met_by(options, edition => numbers.has(u8(edition)))
  expect options.condition("{condition}") == condition
  expect options.condition("{condition.negated()}") == condition.negated()
}
