// What `move` and `reuse` share. Each takes the item in the slot `start` to the slot `end`, and is
// refused if that would shift the item's position in an edition that has to stay as it is. They
// differ in three ways:
// - A move ends in its target's slot, and a reuse in the nearest slot that's in its gap.
// - A move protects the editions that are out of scope, and a reuse all that have the item.
// - A reuse then gives the item to more editions.

part of variants

// Returns an edition in which the item would shift, from among some that have the item.
fn VariantList.find_shifted(self, start: Size, end: Size, protected: EditionSet) -> Configuration? {
  require start < @items.size, end < @items.size
  proved require every edition: Size {
    if protected.has(edition) { @items[start].is_in(edition) }
  }

  claim if result is some(edition) {
    edition.options == @options
      and @offers(edition.number)
      and protected.has(edition.number)
      and @would_shift(start, end, edition.number)
  }

  claim if result is none {
    every edition: Size {
      not (protected.has(edition) and @would_shift(start, end, edition))
    }
  }

  proof passing_shifts(self, start, end)
  for item in passed_by(@items, start, end) {
    if item.find_edition(protected) is some(number) { return @options.numbered(number) }
  }

  none
}

fn passed_by<T: Owned>(items: [Item<T>], start: Size, end: Size) -> [Item<T>] {
  require start < items.size, end < items.size

  if start < end { items[start + 1..end + 1] } else { items[end..start] }
}

// Takes the item out and puts it back in the slot `end`. The others keep their order.
fn VariantList.relocate(edit self, start: Size, end: Size) {
  require start < @items.size, end < @items.size
  claim @has_range_of(old self) and @items.size == old @items.size
  claim identical(@items[end], (old @items)[start])
  claim every edition: Size {
    shown(@items[..end], edition).size == (old self).position_at(start, end, edition)
  }

  claim every edition: Size {
    @presence(edition) == moved((old self).presence(edition), start, end)
  }

  claim every edition: Size {
    identical(@values(edition), (old self).values_after_relocation(start, end, edition))
  }

  claim every edition: Size {
    if not (old self).would_shift(start, end, edition) {
      identical(@values(edition), (old self).values(edition))
    }
  }

  item = @items.remove(start)
  @items.insert(end, item)
  proof relocating_an_item(old @items, @items, start, end)
  proof relocating_seen(old self, @items, start, end)
}

// How many of an edition's other items would come before the one in `slot`, if it had `new_slot`.
pub spec fn VariantList.position_at(self, slot: Size, new_slot: Size, edition: Size) -> Int {
  if slot < @items.size and new_slot < @items.size {
    shown(@items.without(slot)[..new_slot], edition).size
  } else {
    0
  }
}

// Whether an edition has the item in `slot`, and would have it at another position in `new_slot`.
pub spec fn VariantList.would_shift(self, slot: Size, new_slot: Size, edition: Size) -> Bool {
  slot < @items.size
    and @items[slot].is_in(edition)
    and @position_at(slot, new_slot, edition) != shown(@items[..slot], edition).size
}

spec fn VariantList.values_after_relocation(
  self,
  slot: Size,
  new_slot: Size,
  edition: Size,
) -> [T] {
  if not (slot < @items.size and @items[slot].is_in(edition)) { return @values(edition) }
  moved(
    @values(edition),
    shown(@items[..slot], edition).size,
    @position_at(slot, new_slot, edition),
  )
}
