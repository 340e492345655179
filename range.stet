// The editions that a list offers, and the ways to change them.

part of variants

// A change of range that would have left no edition offered.
pub data NoEditionLeft {}

NoEditionLeft is Shown {
  fn text(self) -> Text { "no edition would be left" }
}

// The editions that stay when an option is retired.
pub type Retirement = keep_on | keep_off

// Returns the condition that just the offered editions meet.
pub fn VariantList.range(self) -> Condition {
  claim result.options == @options
  claim every edition: Size { result.editions.has(edition) == @offers(edition) }

  @options.condition_of(@offered_among(@options.always().editions))
}

// Returns a short text that picks the same offered editions as the condition does. It prefers to
// name options that are on, and says nothing reliable about editions that aren't offered.
pub fn VariantList.describe(self, condition: Condition) -> Text {
  require condition.options == @options
  claim @options.condition(result).and_also(@range()) == condition.and_also(@range())

  range = @range()
  text = condition.described_within(range)

  // Finding the text isn't proved, and a wrong one would put a step in the wrong manual.
  meaning = @options.condition(text) catch _ { panic("a description always reads back") }
  if meaning.and_also(range) != condition.and_also(range) {
    panic("a description picks the editions that its condition does")
  }

  text
}

// Stops offering the editions that meet the condition, and forgets what only they had.
pub fn VariantList.withdraw(edit self, condition: Condition) fails NoEditionLeft {
  require condition.options == @options
  claim succeeds == any edition: Size {
    (old self).offers(edition) and not condition.editions.has(edition)
  }

  claim @options == old @options and if fails { identical(self, old self) }
  claim if succeeds {
    every edition: Size {
      @offers(edition) == ((old self).offers(edition) and not condition.editions.has(edition))
    }
  }

  claim if succeeds { @is_copied_from(old self, edition => edition) }

  if not @range().and_also(condition.negated()).can_be_met() { fail NoEditionLeft {} }
  origins = List.filled_by(@options.configuration_count(), edition => {
    if condition.editions.has(edition) { none } else { some(Size(edition)) }
  })

  @change_range(@options, origins)
}

// Offers each edition that meets the condition and has an offered model, as a copy of that model,
// and returns how many are new. An edition's model differs from it in just the named options.
pub fn VariantList.offer(edit self, condition: Condition, names: [Str]) -> Size fails OptionError {
  require condition.options == @options
  claim succeeds == every name in names { @options.has_name(name) }
  claim @options == old @options and if fails { identical(self, old self) }
  claim if succeeds {
    result == (old self).new_below(
      condition,
      @options.configuration(names),
      @options.configuration_count(),
    )
  }

  claim if succeeds {
    every edition: Size {
      @offers(edition)
        == ((old self).offers(edition)
          or (old self).would_offer(condition, @options.configuration(names), edition))
    }
  }

  claim if succeeds {
    @is_copied_from(old self, edition => {
      if (old self).offers(edition) {
        edition
      } else {
        model_of(edition, @options.configuration(names))
      }
    })
  }

  switched = @options.configuration(names)
  var origins = List<Size?>(), offered_count = 0
  for edition in 0..@options.configuration_count() {
    invariant origins.size == edition and every done in 0..edition {
      origins[done]
        == if @would_offer(condition, switched, done) { model_of(done, switched) } else { done }
    }

    invariant offered_count == @new_below(condition, switched, edition)

    proof offering_one_more(self, condition, switched, edition)
    model = model_of(edition, switched)
    if condition.editions.has(edition) and @withdrawn.has(edition) and not @withdrawn.has(model) {
      origins.push(model)
      offered_count += 1
    } else {
      origins.push(edition)
    }
  }

  @change_range(@options, origins)
  offered_count
}

// Returns the edition that differs from this one in just the options that are on in `switched`.
fn model_of(edition: Size, switched: Configuration) -> Size {
  claim every bit in 0..max_options {
    (is_on_in(result, bit) != is_on_in(edition, bit)) == is_on_in(switched.number, bit)
  }

  claim if edition < switched.options.configuration_count() {
    result < switched.options.configuration_count()
  }

  edition ^ switched.number
}

// Adds an option after the others. Each offered edition becomes two, with the option off and on.
// The list then has new options, so configurations and conditions have to be made again.
pub fn VariantList.add_option(edit self, name: Str) fails OptionError {
  spec count = (old @options).configuration_count()
  claim succeeds == (old @options).has_room_for(name)
  claim if fails { identical(self, old self) }
  claim if succeeds {
    @options.names.value == (old @options).names.value + [copy name]
  }

  claim if succeeds {
    every edition in 0..count {
      @offers(edition) == (old self).offers(edition)
        and @offers(count + edition) == (old self).offers(edition)
    }
  }

  claim if succeeds {
    @is_copied_from(old self, edition => if edition < count { edition } else { edition - count })
  }

  options = @options.with_name(name)
  editions = List.filled_by(@options.configuration_count(), edition => some(Size(edition)))
  @change_range(options, editions + editions)
}

// Takes an option away, along with the editions that have the setting which isn't kept. The list
// then has new options, so configurations and conditions have to be made again.
pub fn VariantList.retire_option(edit self, name: Str, retirement: Retirement)
    fails OptionError | NoEditionLeft {
  spec is_on = retirement is :keep_on
  claim (fails OptionError) == not (old @options).has_name(name)
  claim if fails { identical(self, old self) }
  claim every bit, known in (old @options).names {
    if known == name {
      succeeds == any edition: Size {
        (old self).offers(edition) and is_on_in(edition, bit) == is_on
      }
    }
  }

  claim if succeeds {
    bit = (old @options).bit_of(name)
    @options.names.value == (old @options).names.without(bit)
      and (every edition in 0..@options.configuration_count() {
        @offers(edition) == (old self).offers(with_setting(edition, bit, is_on))
      })
      and @is_copied_from(old self, edition => with_setting(edition, bit, is_on))
  }

  bit = @options.bit_of(name)
  options = @options.without_bit(bit)
  origins = List.filled_by(options.configuration_count(), edition => {
    some(with_setting(edition, bit, retirement is :keep_on))
  })

  prove every edition: Size {
    if @offers(edition) and is_on_in(edition, bit) == is_on {
      origin_of(origins, without_setting(edition, bit)) == edition
    }
  } by {
    putting_a_setting_back(edition, bit, @options.names.size)
  }

  if @range().editions.copies(origins).is_empty() { fail NoEditionLeft {} }
  @change_range(options, origins)
}

// Returns the number that an edition has if one more option is put in at this place. There has to
// be room for that option, so the edition has at most `max_options - 1`.
fn with_setting(edition: Size, bit: Size, is_on: Bool) -> Size {
  require edition < 1 << (max_options - 1), bit < max_options
  claim is_on_in(result, bit) == is_on
  claim every other in 0..max_options - 1 {
    is_on_in(result, if other < bit { other } else { other + 1 }) == is_on_in(edition, other)
  }

  (edition >> bit << (bit + 1)) | (Int(is_on) << bit) | (edition & ((1 << bit) - 1))
}

// Makes each edition of these options a copy of its origin. One that has no origin, or whose origin
// isn't offered, isn't offered either.
fn VariantList.change_range(edit self, take options: Options, origins: [Size?]) {
  require origins.size == options.configuration_count()
  proved require any edition: Size {
    origin_of(origins, edition) is some(origin) and @offers(origin)
  }

  claim @options == old options
  claim every edition: Size {
    @offers(edition) == (origin_of(origins, edition) is some(origin) and (old self).offers(origin))
  }

  claim are_copies(old @items, @items, origins)

  var carrier = Carrier.new(copy origins), items = List<Item<T>>(), pool = Pool.new()
  range = carrier.carry(@range().editions)
  for slot, item in take @items.take() {
    // The items that are done are already as the whole list should end up.
    invariant are_copies((old @items)[..slot], items, origins)
    invariant every kept in items { kept.versions.size > 0 }
    invariant every kept in items {
      every edition: Size {
        if kept.is_in(edition) { range.has(edition) }
      }
    }

    invariant every set: Frozen<EditionSet> {
      pool.uses_of(set) == items.sum(kept => kept.uses_of(set))
    }

    invariant every edition: Size { pool.uses_in(edition) == shown(items, edition).size }

    carried = item.carried_over(edit carrier, edit pool)
    proof copying_one_more(old @items, slot, items, carried, origins)
    if not carried.versions.is_empty() { items.push(carried) }
  }

  @withdrawn = options.always().editions.difference(range)
  @options = options
  @items = items
  @pool = pool
}

// Returns those of these editions that are offered, which costs nothing if none is withdrawn.
fn VariantList.offered_among(self, editions: Frozen<EditionSet>) -> Frozen<EditionSet> {
  claim every edition: Size {
    result.has(edition) == (editions.has(edition) and not @withdrawn.has(edition))
  }

  if @withdrawn.is_empty() { editions } else { Frozen.of(editions.difference(@withdrawn)) }
}

pub spec fn VariantList.picks(self, condition: Condition, edition: Size) -> Bool {
  @offers(edition) and condition.editions.has(edition)
}

pub spec fn VariantList.would_offer(
  self,
  condition: Condition,
  switched: Configuration,
  edition: Size,
) -> Bool {
  condition.editions.has(edition) and not @offers(edition) and @offers(model_of(edition, switched))
}

// How many of the editions whose numbers are below `end` an offer would add.
pub spec fn VariantList.new_below(
  self,
  condition: Condition,
  switched: Configuration,
  end: Size,
) -> Int {
  range_list(0, end).sum(edition => Int(@would_offer(condition, switched, edition)))
}

// Whether each offered edition has the values that its origin had, and any two of them share and
// interleave their items as their origins did. That's all that `translate` depends on.
pub spec fn VariantList.is_copied_from(
  self,
  before: VariantList<T>,
  origin: fn(Size) -> Size,
) -> Bool {
  every one: Size, other: Size {
    if @offers(one) and @offers(other) {
      identical(@values(one), before.values(origin(one)))
        and overlap(@items, one, other) == overlap(before.items, origin(one), origin(other))
    }
  }
}

// For each item that either of two editions has, whether the first has it and whether the second
// does.
spec fn overlap<T: Owned>(items: [Item<T>], one: Size, other: Size) -> [(Bool, Bool)] {
  items.flat_map(item => {
    if item.is_in(one) or item.is_in(other) { [(item.is_in(one), item.is_in(other))] } else { [] }
  })
}

spec fn are_copies<T: Owned>(before: [Item<T>], after: [Item<T>], origins: [Size?]) -> Bool {
  (every edition: Size {
    identical(
      shown(after, edition),
      if origin_of(origins, edition) is some(origin) { shown(before, origin) } else { [] },
    )
  })
    and every one: Size, other: Size {
      if origin_of(origins, one) is some(first) and origin_of(origins, other) is some(second) {
        overlap(after, one, other) == overlap(before, first, second)
      }
    }
}
