// Writes a condition for a reader who only cares about the editions in a range. The text may be met
// by any of the others, which lets it be shorter.

part of conditions

// The text depends only on which of the range's editions meet the condition.
internal fn Condition.described_within(self, range: Condition) -> Text {
  require range.options == @options

  picked = @and_also(range)
  if not picked.can_be_met() { return "never" }
  if picked == range { return "always" }

  target = Target { picked, allowed: picked.or_else(range.negated()) }
  var cover = picked.cover(edition => target.term_around(edition, []))

  // Each round leaves fewer `not`s, so this ends.
  while cover.replace_nots(target) { cover.drop_needless_terms() }
  cover.spelled(@options)
}

// A description has to be met where `picked` is, and may only be met where `allowed` is.
type Target { picked: Condition, allowed: Condition }

// Returns a term that holds in this edition, and lists only the editions that are picked. It drops
// `not`s while it still names every option that's on, and tries those in `last` after the others.
fn Target.term_around(self, edition: Size, last: [Size]) -> Term {
  start = @picked.options.numbered(edition)
  bits = start.options.bits().sorted_by(bit => (start.has_bit(bit), last.has(bit)))
  var term = @allowed.widest_term(edition, bits)
  term.editions.retain(covered => @picked.editions.has(covered))
  term
}

// A term only has to hold in the editions that no other covers, so it may name any option that's on
// in all of those. This does so wherever it saves a `not`, and returns whether it did anywhere.
fn Cover.replace_nots(edit self, target: Target) -> Bool {
  var is_changed = false
  for edit term in @terms {
    own = term.editions.filter(edition => @times_covered[edition] == 1)
    var always_on = own.first() else continue
    for edition in own { always_on &= edition }

    // With this order, the rival gets no `not` that the term lacks, so it holds in all of `own`.
    rival = target.term_around(always_on, term.fixed)
    if rival.not_count() < term.not_count() {
      term.add_to(edit @times_covered, -1)
      rival.add_to(edit @times_covered, 1)
      term = rival
      is_changed = true
    }
  }

  is_changed
}

fn Term.not_count(self) -> Size { @fixed.count(bit => (@editions[0] >> bit) & 1 == 0) }
