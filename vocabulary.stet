// The words that several files' claims use. None of them ever runs. Those that are `pub`, here or
// beside the one call that uses them, can be named in a caller's own claims.

part of variants

// The values that an edition shows, in order.
pub spec fn VariantList.values(self, edition: Size) -> [T] { shown(@items, edition) }

// Whether an edition has the item in each slot. Values can't show that two editions have the same
// item, so each edit also claims what it does to this.
pub spec fn VariantList.presence(self, edition: Size) -> [Bool] { present(@items, edition) }

// The slot of the item at this position, or the number of slots if the position has no item.
pub spec fn VariantList.slot(self, through: Configuration, position: Int) -> Size {
  find_slot(@items, through.number, position) else @items.size
}

// Whether another edition also has the item that's at this position.
pub spec fn VariantList.is_shared(
  self,
  through: Configuration,
  position: Int,
  other: Size,
) -> Bool {
  find_slot(@items, through.number, position) is some(slot) and @items[slot].is_in(other)
}

// How many of another edition's items come before the item at this position, or before the end.
pub spec fn VariantList.landing(self, through: Configuration, position: Int, other: Size) -> Int {
  shown(@items[..@slot(through, position)], other).size
}

pub spec fn VariantList.offers(self, edition: Int) -> Bool {
  0 <= edition < @options.configuration_count() and not @withdrawn.has(edition)
}

pub spec fn VariantList.has_range_of(self, other: VariantList<T>) -> Bool {
  @options == other.options and @withdrawn == other.withdrawn
}

spec fn inserted<T: Exact>(values: [T], position: Int, value: T) -> [T] {
  if 0 <= position <= values.size { values[..position] + [value] + values[position..] } else { [] }
}

spec fn moved<T: Exact>(values: [T], position: Int, target: Int) -> [T] {
  if 0 <= position < values.size {
    inserted(values.without(position), target, values[position])
  } else {
    []
  }
}

spec fn shown<T: Owned>(items: [Item<T>], edition: Size) -> [T] {
  items.flat_map(item => item.shown_in(edition))
}

spec fn present<T: Owned>(items: [Item<T>], edition: Size) -> [Bool] {
  items.map(item => item.is_in(edition))
}
