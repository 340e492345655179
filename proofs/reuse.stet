// What a reuse does to each edition.

part of variants

// The last of an edition's items before a gap is the one at the position before it.
proof fn finding_the_nearest_slot<T: Owned>(
  list: VariantList<T>,
  through: Configuration,
  position: Size,
  start: Size,
  gap: Size,
  end: Size,
) {
  require start < list.items.size, not list.items[start].is_in(through.number)
  require position <= list.values(through.number).size, gap == list.slot(through, position)
  require is_nearest(list.items, start, gap, through.number, end)
  claim end == list.nearest_slot(through, position, start)
  claim list.position_at(start, end, through.number) == position

  spec items = list.items
  spec edition = through.number
  counting_up_to_a_slot(list, through, position)
  counting_without_a_hidden_item(items, start, end, edition)
  showing_one_more(items, end, edition)

  // The edition has one item fewer before `previous` than before the gap. Counts only grow along
  // the list, so comparing them shows that `previous` is the last item that has to be passed.
  if position > 0 {
    spec previous = list.slot(through, position - 1)
    counting_up_to_a_slot(list, through, position - 1)
    showing_one_more(items, previous, edition)
    showing_no_fewer(items, edition, gap, previous)
    showing_no_fewer(items, edition, end + 1, previous)
    showing_no_fewer(items, edition, previous + 1, end)
  }
}

// Whether the item at `start` passes all of an edition's items before the gap, and no more items
// than it has to, by moving to `end`.
spec fn is_nearest<T: Owned>(
  items: [Item<T>],
  start: Size,
  gap: Size,
  edition: Size,
  end: Size,
) -> Bool {
  if gap <= start { return end == gap }
  start <= end < gap <= items.size
    and (end == start or items[end].is_in(edition))
    and shown(items[..end + 1], edition).size == shown(items[..gap], edition).size
}

proof fn counting_up_to_a_slot<T: Owned>(
  list: VariantList<T>,
  through: Configuration,
  position: Size,
) {
  require position <= list.values(through.number).size

  spec slot = list.slot(through, position)
  claim slot <= list.items.size and shown(list.items[..slot], through.number).size == position
  claim if position < list.values(through.number).size {
    slot < list.items.size and list.items[slot].is_in(through.number)
  }
}

proof fn counting_without_a_hidden_item<T: Owned>(
  items: [Item<T>],
  start: Size,
  end: Size,
  edition: Size,
) {
  require start < items.size, end < items.size, not items[start].is_in(edition)
  claim shown(items.without(start)[..end], edition).size
    == shown(items[..end + Int(start < end)], edition).size
}

proof fn passing_hidden_items<T: Owned>(items: [Item<T>], edition: Size, a: Size, b: Size) {
  require a <= b <= items.size, every at in a..b { not items[at].is_in(edition) }
  claim shown(items[..a], edition).size == shown(items[..b], edition).size
}

// An item changes its position in just those editions that have one of the items that it passes.
proof fn passing_shifts<T: Owned>(list: VariantList<T>, start: Size, end: Size, edition: Size) {
  require start < list.items.size, end < list.items.size
  claim list.would_shift(start, end, edition)
    == (list.items[start].is_in(edition)
      and any item in passed_by(list.items, start, end) { item.is_in(edition) })

  spec items = list.items
  spec passed = passed_by(items, start, end)
  showing_nothing(passed, edition)
  if start < end {
    prove identical(items.without(start)[..end], items[..start] + passed)
  }
}

// An edition keeps its values if it has the item where it did, or still lacks it. Otherwise it's an
// ordinary list's insert.
proof fn reusing_seen<T: Owned>(
  list: VariantList<T>,
  after: [Item<T>],
  start: Size,
  end: Size,
  item: Item<T>,
  edition: Size,
) {
  require start < list.items.size, end < list.items.size
  require identical(after, inserted(list.items.without(start), end, item))
  require not list.would_shift(start, end, edition)
  claim if identical(item.shown_in(edition), list.items[start].shown_in(edition)) {
    identical(shown(after, edition), list.values(edition))
  }

  claim if item.is_in(edition) and not list.items[start].is_in(edition) {
    identical(
      shown(after, edition),
      inserted(
        list.values(edition),
        list.position_at(start, end, edition),
        item.shown_in(edition)[0],
      ),
    )
  }

  // The item is taken out, and put back with its new editions.
  removing_seen(list.items, start, edition)
  inserting_seen(list.items.without(start), end, item, edition)
}
