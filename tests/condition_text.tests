// Reading and writing conditions isn't proved, so this compares it with the operators, which are.
import random
import variants { Condition, Options }
import ./helpers { met_by, without }
import ./numbered { numbered_options }

// From the loosest to the tightest.
type Binding = either | both | single

// A text, what it should mean, and how tightly its outermost operator binds.
type Formula { text: Text, meaning: Condition, binding: Binding = :single }

// Returns the text, with parentheses only if this operator would otherwise take it apart.
fn Formula.operand_of(self, operator: Binding) -> Text {
  if Int(@binding) < Int(operator) { "({@text})" } else { @text }
}

fn random_formula(options: Options, depth: Int, edit rng: random.Rng) -> Formula {
  if depth == 0 {
    name = options.names[rng.below(options.names.size)]
    return match rng.below(20) {
      0 => Formula { text: "always", meaning: options.always() }
      1 => Formula { text: "never", meaning: options.always().negated() }
      else => Formula { text: name, meaning: options.on(name) }
    }
  }

  a = random_formula(options, depth - 1, edit rng)
  b = random_formula(options, rng.below(depth), edit rng)
  space = [" ", "  ", "\t", "\r\n"][rng.below(4)]
  match rng.below(6) {
    0 => Formula { text: "({space}{a.text}{space})", meaning: a.meaning }
    1 => Formula { text: "not{space}{a.operand_of(:single)}", meaning: a.meaning.negated() }
    2 | 3 => Formula {
      text: "{a.operand_of(:both)}{space}and{space}{b.operand_of(:both)}",
      meaning: a.meaning.and_also(b.meaning),
      binding: :both,
    }
    else => Formula {
      text: "{a.text}{space}or{space}{b.text}",
      meaning: a.meaning.or_else(b.meaning),
      binding: :either,
    }
  }
}

test "a formula over the most options means what its operators do" (seed: u64) {
  options = numbered_options(16)
  var rng = random.new(seed)
  for depth in 0..8 {
    formula = random_formula(options, depth, edit rng)
    expect options.condition(formula.text) == formula.meaning
  }
}

test "a condition over the most options reads back from its text" {
  options = numbered_options(16)
  var rng = random.new(u64(each(0..20)))
  condition = random_formula(options, 6, edit rng).meaning
  expect options.condition("{condition}") == condition
}

test "a chain of all the options is written as it was read" {
  options = numbered_options(16)
  text = options.names.join(each(" and ", " or ", " and not "))
  expect "{options.condition(text)}" == text
}

test "no term or setting can be left out of a condition's text" (truth_table: u16) {
  options = numbered_options(4)
  condition = met_by(options, edition => (truth_table >> edition) & 1 == 1)
  text = "{condition}"
  expect options.condition(text) == condition
  if text == "always" or text == "never" { return }

  terms = text.split_text(" or ").list()
  for at, term in terms {
    expect options.condition((without(terms, at) + ["never"]).join(" or ")) != condition
    settings = term.split_text(" and ").list()
    for skipped in 0..settings.size {
      widened = (without(settings, skipped) + ["always"]).join(" and ")
      expect options.condition("{text} or {widened}") != condition
    }
  }
}
