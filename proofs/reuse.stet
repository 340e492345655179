// How a reuse's positions relate to the slots of its relocation.

part of variants

// The last of an edition's items before a gap is the one at the position before it.
proof fn finding_the_nearest_slot<T: Owned>(
  list: VariantList<T>,
  through: Configuration,
  position: Size,
  start: Size,
  gap: Size,
  end: Size,
) {
  require start < list.items.size, not list.items[start].is_in(through.number)
  require position <= list.values(through.number).size, gap == list.slot(through, position)
  require is_nearest(list.items, start, gap, through.number, end)
  claim end == list.nearest_slot(through, position, start)
  claim list.position_at(start, end, through.number) == position

  spec items = list.items
  spec edition = through.number

  // The edition has `position` items before the gap, and so as many before the item's new slot.
  counting_up_to_a_slot(list, through, position)
  counting_without_a_hidden_item(items, start, end, edition)
  showing_one_more(items, end, edition)

  // The edition has one item fewer before `previous` than before the gap. Counts only grow along
  // the list, so comparing them shows that `previous` is the last item that has to be passed.
  if position > 0 {
    spec previous = list.slot(through, position - 1)
    counting_up_to_a_slot(list, through, position - 1)
    showing_one_more(items, previous, edition)
    counting_further(items, edition, gap, previous)
    counting_further(items, edition, end + 1, previous)
    counting_further(items, edition, previous + 1, end)
  }
}

// Whether the item at `start` passes all of an edition's items before the gap, and no more items
// than it has to, by moving to `end`.
spec fn is_nearest<T: Owned>(
  items: [Item<T>],
  start: Size,
  gap: Size,
  edition: Size,
  end: Size,
) -> Bool {
  if gap <= start { return end == gap }
  start <= end < gap <= items.size
    and (end == start or items[end].is_in(edition))
    and shown(items[..end + 1], edition).size == shown(items[..gap], edition).size
}

proof fn counting_up_to_a_slot<T: Owned>(
  list: VariantList<T>,
  through: Configuration,
  position: Size,
) {
  require position <= list.values(through.number).size

  spec slot = list.slot(through, position)
  claim slot <= list.items.size and shown(list.items[..slot], through.number).size == position
  claim if position < list.values(through.number).size {
    slot < list.items.size and list.items[slot].is_in(through.number)
  }
}

proof fn counting_without_a_hidden_item<T: Owned>(
  items: [Item<T>],
  start: Size,
  end: Size,
  edition: Size,
) {
  require start < items.size, end < items.size, not items[start].is_in(edition)
  claim shown(items.without(start)[..end], edition).size
    == shown(items[..end + Int(start < end)], edition).size
}

proof fn passing_hidden_items<T: Owned>(items: [Item<T>], edition: Size, a: Size, b: Size) {
  require a <= b <= items.size, every at in a..b { not items[at].is_in(edition) }
  claim shown(items[..a], edition).size == shown(items[..b], edition).size
}
