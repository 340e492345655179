// Helpers that several test files share. Those for examples on a manual are in manual.tests.
import variants { Condition, Options }

// Returns the condition that just the chosen editions meet. An edition is given to `is_chosen` as
// its place in `options.configurations()`.
pub fn met_by(options: Options, is_chosen: fn(Int) -> Bool) -> Condition {
  var condition = options.always().negated()
  for edition, configuration in options.configurations() {
    if is_chosen(edition) { condition = condition.or_else(configuration.exactly()) }
  }

  condition
}

// Returns the parts of a condition's text, with one left out.
pub fn without(parts: [Str], at: Size) -> List<Text> {
  var kept = parts.map(piece => copy piece)
  kept.remove(at)
  kept
}

// A value that can't be copied.
pub unique data Voucher { code: Int }
