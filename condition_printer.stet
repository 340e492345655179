// Writes a condition as text that `Options.condition` reads back. The text depends only on which
// configurations meet the condition. It has no needless word, but may not be the shortest.

part of conditions

// An `and` of some options' settings. It holds in `editions`, which all agree on the `fixed` bits.
type Term { fixed: List<Size>, editions: List<Size> }

Condition is Shown {
  fn text(self) -> Text {
    if not @can_be_met() { return "never" }
    if self == @options.always() { return "always" }
    @terms().map(term => term.spelled(@options)).join(" or ")
  }
}

// Returns terms whose `or` is the condition, of which none can be left out.
fn Condition.terms(self) -> List<Term> {
  var terms = List<Term>(), times_covered = List.filled(@options.configuration_count(), 0)
  for edition in 0..times_covered.size {
    if not @editions.has(edition) or times_covered[edition] > 0 { continue }
    term = @widest_term(edition)
    for covered in term.editions { times_covered[covered] += 1 }
    terms.push(term)
  }

  // Later terms may between them have covered all of an earlier one.
  terms.retain(term => {
    is_needed = term.editions.any(edition => times_covered[edition] == 1)
    if not is_needed {
      for edition in term.editions { times_covered[edition] -= 1 }
    }

    is_needed
  })

  terms
}

// Starts with one edition's settings, and drops each that the condition doesn't depend on there.
fn Condition.widest_term(self, edition: Size) -> Term {
  var term = Term { fixed: [], editions: [edition] }
  for bit in 0..@options.names.size {
    flipped = term.editions.map(covered => Size(covered ^ (1 << bit)))
    if flipped.all(other => @editions.has(other)) {
      term.editions.append(flipped)
    } else {
      term.fixed.push(bit)
    }
  }

  term
}

fn Term.spelled(self, options: Options) -> Text {
  sample = options.numbered(@editions[0])
  settings =
    @fixed.map(bit => "{if sample.has_bit(bit) { "" } else { "not " }}{options.names[bit]}")
  settings.join(" and ")
}
