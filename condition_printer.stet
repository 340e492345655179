// Writes a condition as text that `Options.condition` reads back. The text depends only on which
// configurations meet the condition. It has no needless word, but may not be the shortest.

part of conditions

// An `and` of some options' settings. It holds in `editions`, which all agree on the `fixed` bits.
type Term { fixed: List<Size>, editions: List<Size> }

// An `or` of terms, and how many of them hold in each edition.
type Cover { terms: List<Term>, times_covered: List<Int> }

Condition is Shown {
  fn text(self) -> Text {
    if not @can_be_met() { return "never" }
    if self == @options.always() { return "always" }
    bits = @options.bits()
    @cover(edition => @widest_term(edition, bits)).spelled(@options)
  }
}

fn Options.bits(self) -> List<Size> { List.filled_by(@names.size, bit => Size(bit)) }

// Returns terms whose `or` is the condition, of which none can be left out.
fn Condition.cover(self, term_for: fn(Size) -> Term) -> Cover {
  var cover = Cover { terms: [], times_covered: List.filled(@options.configuration_count(), 0) }
  for edition in 0..@options.configuration_count() {
    if not @editions.has(edition) or cover.times_covered[edition] > 0 { continue }
    term = term_for(edition)
    term.add_to(edit cover.times_covered, 1)
    cover.terms.push(term)
  }

  // Later terms may between them have covered all of an earlier one.
  cover.drop_needless_terms()
  cover
}

fn Cover.drop_needless_terms(edit self) {
  @terms.retain(term => {
    is_needed = term.editions.any(edition => @times_covered[edition] == 1)
    if not is_needed { term.add_to(edit @times_covered, -1) }
    is_needed
  })
}

fn Term.add_to(self, edit times_covered: [Int], amount: Int) {
  for edition in @editions { times_covered[edition] += amount }
}

// Starts with one edition's settings, and drops each that the condition doesn't depend on there.
// `bits` has all the options, in the order in which to try them.
fn Condition.widest_term(self, edition: Size, bits: [Size]) -> Term {
  var term = Term { fixed: [], editions: [edition] }
  for bit in bits {
    flipped = term.editions.map(covered => Size(covered ^ (1 << bit)))
    if flipped.all(other => @editions.has(other)) {
      term.editions.append(flipped)
    } else {
      term.fixed.push(bit)
    }
  }

  term.fixed.sort()
  term
}

fn Cover.spelled(self, options: Options) -> Text {
  @terms.map(term => term.spelled(options)).join(" or ")
}

fn Term.spelled(self, options: Options) -> Text {
  sample = options.numbered(@editions[0])
  settings =
    @fixed.map(bit => "{if sample.has_bit(bit) { "" } else { "not " }}{options.names[bit]}")
  settings.join(" and ")
}
