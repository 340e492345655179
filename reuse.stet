// Giving an edition an item that another edition has.

part of variants

// A reuse of an item that the edition already has, at this position.
pub data AlreadyPresent { position: Size }

AlreadyPresent is Shown {
  fn text(self) -> Text { "the edition already has the item, at position {@position}" }
}

// A reuse that would have changed the order in this edition, which already has the item. Unlike in
// an OrderConflict, the edition may be in scope, so a wider scope doesn't help.
pub data ReuseConflict { edition: Configuration }

ReuseConflict is Shown {
  fn text(self) -> Text {
    "reusing the item there would reorder the edition {@edition}, which already has it"
  }
}

// Gives one edition the item that's at `source_position` of `source`, at a position that may be the
// end. Every offered edition in scope that lacks the item gets it too, with the source's value.
// Editions can't disagree about order, so the reuse is refused if one that already has the item
// would have to change.
pub fn VariantList.reuse(
  edit self,
  through: Configuration,
  position: Int,
  source: Configuration,
  source_position: Int,
  scope: Scope,
) fails NotOffered | OutOfRange | AlreadyPresent | ReuseConflict {
  require through.options == @options, source.options == @options, scope.suits(@options)
  spec before = (old self).values(through.number)
  spec source_values = (old self).values(source.number)
  spec has_source = 0 <= source_position < source_values.size
  spec is_in_range = has_source and 0 <= position <= before.size
  claim (fails NotOffered) == not (old self).offers(through.number)
  claim if fails NotOffered { edition } { edition == through }
  claim (fails OutOfRange) == (@offers(through.number) and not is_in_range)
  claim if fails OutOfRange { position: refused, size } {
    if has_source {
      refused == position and size == before.size
    } else {
      refused == source_position and size == source_values.size
    }
  }

  claim (fails AlreadyPresent)
    == (is_in_range and (old self).is_shared(source, source_position, through.number))
  claim if fails AlreadyPresent { position: there } {
    there == (old self).landing(source, source_position, through.number)
  }

  spec slot = (old self).slot(source, source_position)
  spec new_slot = (old self).nearest_slot(through, position, slot)
  claim if fails ReuseConflict { edition } {
    edition.options == @options
      and @offers(edition.number)
      and (old self).would_shift(slot, new_slot, edition.number)
  }

  claim if succeeds {
    every edition: Size { not (old self).would_shift(slot, new_slot, edition) }
  }

  claim @has_range_of(old self) and if fails { identical(self, old self) }
  claim every edition: Size {
    if (old self).is_shared(source, source_position, edition)
        or not scope.reaches(through, edition) {
      identical(@values(edition), (old self).values(edition))
    }
  }

  claim if succeeds {
    identical(@values(through.number), inserted(before, position, source_values[source_position]))
  }

  claim if succeeds {
    every edition: Size {
      if scope.reaches(through, edition)
          and @offers(edition)
          and not (old self).is_shared(source, source_position, edition) {
        identical(
          @values(edition),
          inserted(
            (old self).values(edition),
            (old self).position_at(slot, new_slot, edition),
            source_values[source_position],
          ),
        )
      }
    }
  }

  claim @item_count() == (old self).item_count()
  claim if succeeds {
    every edition: Size {
      @presence(edition) == inserted(
        (old self).presence(edition).without(slot),
        new_slot,
        (old self).is_shared(source, source_position, edition)
          or scope.reaches(through, edition) and @offers(edition),
      )
    }
  }

  @check_offered(through)
  start = @item_slot(source, source_position)
  gap = @gap_slot(through, position)
  if @items[start].is_in(through.number) {
    fail AlreadyPresent { position: count_in(@items[..start], through.number) }
  }

  end = find_nearest_slot(@items, start, gap, through.number)

  // These are the slots and the value that the claims name. The first step makes position a Size.
  proof showing_at_most_all(@items, through.number)
  proof finding_the_nearest_slot(self, through, position, start, gap, end)
  prove start == slot and end == new_slot
  proof removing_seen(@items, start, source.number)

  holders = @items[start].editions()
  if @find_shifted(start, end, holders) is some(edition) { fail ReuseConflict { edition } }
  gainers = @offered_among(scope.editions(through)).difference(holders)
  @relocate(start, end)
  @extend(end, gainers, source.number)
}

// Gives the item in a slot to these editions, with the value that `source` shows.
fn VariantList.extend(edit self, slot: Size, gainers: EditionSet, source: Size) {
  require slot < @items.size
  proved require @items[slot].is_in(source)
  proved require every edition: Size {
    if gainers.has(edition) { @offers(edition) and not @items[slot].is_in(edition) }
  }

  claim @has_range_of(old self) and @items.size == old @items.size
  claim every edition: Size {
    @presence(edition) == (old self).presence(edition)
      .with_item_at(slot, (old @items)[slot].is_in(edition) or gainers.has(edition))
  }

  claim every edition: Size {
    identical(
      @values(edition),
      if gainers.has(edition) {
        inserted(
          (old self).values(edition),
          shown((old @items)[..slot], edition).size,
          (old @items)[slot].shown_in(source)[0],
        )
      } else {
        (old self).values(edition)
      },
    )
  }

  proof splitting_at_an_item(@items, slot)
  @items[slot].extend_to(gainers, source, edit @pool)
  proof splitting_at_an_item(@items, slot)
}

// Returns the nearest slot that the item at `start` can move to, so that an edition which lacks it
// would see it in the gap before `items[gap]`.
fn find_nearest_slot<T: Owned>(items: [Item<T>], start: Size, gap: Size, edition: Size) -> Size {
  require start < items.size, gap <= items.size
  claim is_nearest(items, start, gap, edition, result) by {
    if start < gap { passing_hidden_items(items, edition, result + 1, gap) }
  }

  if gap <= start { return gap }
  last_to_pass = items[start..gap].find_last_where(item => item.is_in(edition)) else return start
  start + last_to_pass
}

// The slot between the neighbours of a position that's nearest to `slot`, for the item that's
// there.
pub spec fn VariantList.nearest_slot(
  self,
  through: Configuration,
  position: Int,
  slot: Size,
) -> Size {
  if position > 0 and slot < @slot(through, position - 1) {
    @slot(through, position - 1)
  } else {
    min(slot, @slot(through, position))
  }
}
