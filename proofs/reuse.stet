// What a reuse does to each edition.

part of variants

// The last of an edition's items before a gap is the one at the position before it.
proof fn finding_the_nearest_slot<T: Owned>(
  list: VariantList<T>,
  through: Configuration,
  position: Int,
  start: Size,
  gap: Size,
  end: Size,
) {
  require start < list.items.size, not list.items[start].is_in(through.number)
  require 0 <= position <= list.values(through.number).size, gap == list.slot(through, position)
  require end == nearest_index(list.items, start, gap, through.number)
  claim end == list.nearest_slot(through, position, start)
  claim list.position_at(start, end, through.number) == position

  spec items = list.items
  spec edition = through.number
  prove shown(items[..gap], edition).size == position
  if position > 0 {
    spec previous = list.slot(through, position - 1)
    splitting_at_an_item(items, previous)
    prove previous < gap by {
      if gap < items.size { keeping_order(items, edition, previous, gap) }
    }

    if start < previous {
      prove items[start..gap][previous - start].is_in(edition)
      prove previous <= end < gap and items[end].is_in(edition)
      splitting_at_an_item(items[..gap], end)
      keeping_order(items, edition, previous, end)
    }
  }

  if start < end {
    prove end < gap and items[end].is_in(edition)
    splitting_at_an_item(items[..gap], end)
    keeping_order(items, edition, list.slot(through, position - 1), end)
    prove identical(items.without(start)[..end], items[..end + 1].without(start))
    splitting_at_an_item(items[..end + 1], start)
    prove shown(items[..end + 1], edition).size == shown(items[..end], edition).size + 1
  } else {
    prove identical(items.without(start)[..end], items[..end])
    if start < gap {
      showing_nothing(items[start..gap], edition)
      prove identical(items[..gap], items[..start] + items[start..gap])
    }
  }
}

// An item changes its position in just those editions that have one of the items that it passes.
proof fn passing_shifts<T: Owned>(list: VariantList<T>, start: Size, end: Size, edition: Size) {
  require start < list.items.size, end < list.items.size
  claim list.would_shift(start, end, edition)
    == (list.items[start].is_in(edition)
      and any item in passed_by(list.items, start, end) { item.is_in(edition) })

  spec items = list.items
  spec passed = passed_by(items, start, end)
  showing_nothing(passed, edition)
  if start < end {
    prove identical(items.without(start)[..end], items[..start] + passed)
  }
}

// An edition keeps its values if it has the item where it did, or still lacks it. Otherwise it's an
// ordinary list's insert.
proof fn reusing_seen<T: Owned>(
  list: VariantList<T>,
  after: [Item<T>],
  start: Size,
  end: Size,
  item: Item<T>,
  edition: Size,
) {
  require start < list.items.size, end < list.items.size
  require identical(after, inserted(list.items.without(start), end, item))
  require not list.would_shift(start, end, edition)
  claim if identical(item.shown_in(edition), list.items[start].shown_in(edition)) {
    identical(shown(after, edition), list.values(edition))
  }

  claim if item.is_in(edition) and not list.items[start].is_in(edition) {
    identical(
      shown(after, edition),
      inserted(
        list.values(edition),
        list.position_at(start, end, edition),
        item.shown_in(edition)[0],
      ),
    )
  }

  splitting_at_an_item(list.items, start)
}
