// What a change to the list of all items does to each edition.
//
// A program that has claims proves ours again for its own type of item, and without proofs/found/.
// So a proof that takes a long search here may fail there, and should be given more steps.

part of variants

proof fn inserting_an_item<T: Owned>(items: [Item<T>], slot: Size, item: Item<T>) {
  require slot <= items.size
  claim every edition: Size {
    identical(
      shown(items[..slot] + [item] + items[slot..], edition),
      shown(items[..slot], edition) + item.shown_in(edition) + shown(items[slot..], edition),
    )
  }

  claim every edition: Size {
    identical(shown(items, edition), shown(items[..slot], edition) + shown(items[slot..], edition))
  }
}

proof fn splitting_at_an_item<T: Owned>(items: [Item<T>], slot: Size) {
  require slot < items.size
  claim every edition: Size {
    identical(
      shown(items, edition),
      shown(items[..slot], edition)
        + items[slot].shown_in(edition)
        + shown(items[slot + 1..], edition),
    )
  }

  claim every edition: Size {
    identical(
      shown(items.without(slot), edition),
      shown(items[..slot], edition) + shown(items[slot + 1..], edition),
    )
  }
}

// In an edition that has the item, taking it out is an ordinary list's removal.
proof fn removing_seen<T: Owned>(items: [Item<T>], slot: Size, edition: Size) {
  require slot < items.size

  spec values = shown(items, edition)
  spec position = shown(items[..slot], edition).size
  claim if items[slot].is_in(edition) {
    position < values.size
      and identical(items[slot].shown_in(edition), [values[position]])
      and identical(shown(items.without(slot), edition), values.without(position))
  } else {
    identical(shown(items.without(slot), edition), values)
  }
}

// In an edition that has the item, putting it in is an ordinary list's insert.
proof fn inserting_seen<T: Owned>(items: [Item<T>], slot: Size, item: Item<T>, edition: Size) {
  require slot <= items.size

  spec values = shown(items, edition)
  claim identical(
    shown(inserted(items, slot, item), edition),
    if item.is_in(edition) {
      inserted(values, shown(items[..slot], edition).size, item.shown_in(edition)[0])
    } else {
      values
    },
  )

  inserting_an_item(items, slot, item)
}

proof fn showing_one_more<T: Owned>(items: [Item<T>], slot: Size, edition: Size) {
  require slot < items.size
  claim shown(items[..slot + 1], edition).size
    == shown(items[..slot], edition).size + Int(items[slot].is_in(edition))
}

proof fn counting_what_is_shown<T: Owned>(items: [Item<T>], end: Size, edition: Size) {
  require end <= items.size
  claim items[..end].count(item => item.is_in(edition)) == shown(items[..end], edition).size

  if end > 0 { counting_what_is_shown(items, end - 1, edition) }
}

proof fn showing_no_fewer<T: Owned>(items: [Item<T>], edition: Size, a: Size, b: Size) {
  require a <= items.size, b <= items.size
  claim if a <= b {
    shown(items[..a], edition).size <= shown(items[..b], edition).size
  }
}

// In a move, an item trades places with the run of items that it passes.
proof fn trading_places<T: Owned>(
  before: [Item<T>],
  after: [Item<T>],
  low: Size,
  middle: Size,
  high: Size,
) {
  require low <= middle <= high <= before.size
  require identical(
    after,
    before[..low] + before[middle..high] + before[low..middle] + before[high..],
  )
  claim every edition: Size {
    identical(
      shown(before, edition),
      shown(before[..low], edition)
        + shown(before[low..middle], edition)
        + shown(before[middle..high], edition)
        + shown(before[high..], edition),
    )
  }

  claim every edition: Size {
    identical(
      shown(after, edition),
      shown(before[..low], edition)
        + shown(before[middle..high], edition)
        + shown(before[low..middle], edition)
        + shown(before[high..], edition),
    )
  }

  prove identical(
    before,
    before[..low] + before[low..middle] + before[middle..high] + before[high..],
  )
}

proof fn showing_nothing<T: Owned>(items: [Item<T>], edition: Size) {
  claim (shown(items, edition).size == 0) == every item in items { not item.is_in(edition) }
}

proof fn showing_no_more<T: Owned>(items: [Item<T>], edition: Size) {
  claim shown(items, edition).size <= items.size
}

// A move or a reuse takes one item out and puts it back elsewhere, perhaps in more editions.
proof fn relocating_an_item<T: Owned>(
  before: [Item<T>],
  after: [Item<T>],
  start: Size,
  end: Size,
  item: Item<T>,
) {
  require start < before.size, end < before.size
  require identical(after, inserted(before.without(start), end, item))
  claim every edition: Size {
    present(after, edition)
      == inserted(present(before, edition).without(start), end, item.is_in(edition))
  }

  claim every set: Frozen<EditionSet> {
    after.sum(other => other.uses_of(set))
      == before.sum(other => other.uses_of(set)) - before[start].uses_of(set) + item.uses_of(set)
  }

  claim every edition: Size {
    shown(after, edition).size
      == shown(before, edition).size
        - before[start].shown_in(edition).size
        + item.shown_in(edition).size
  }

  splitting_at_an_item(before, start)
}

// A move leaves an edition alone if it lacks the item, or all of those that are passed.
proof fn moving_unseen<T: Owned>(
  before: [Item<T>],
  after: [Item<T>],
  start: Size,
  end: Size,
  edition: Size,
) {
  require start < before.size, end < before.size
  require identical(after, inserted(before.without(start), end, before[start]))
  require not before[start].is_in(edition)
    or every item in passed_by(before, start, end) { not item.is_in(edition) }
  claim identical(shown(after, edition), shown(before, edition))

  showing_nothing(passed_by(before, start, end), edition)
  if start < end {
    trading_places(before, after, start, start + 1, end + 1)
  } else {
    trading_places(before, after, end, start, start + 1)
  }
}

proof fn keeping_order<T: Owned>(items: [Item<T>], edition: Size, a: Size, b: Size) {
  require a < items.size, b < items.size, items[a].is_in(edition), items[b].is_in(edition)
  claim (a < b) == (shown(items[..a], edition).size < shown(items[..b], edition).size)

  if a < b { splitting_at_an_item(items[..b], a) }
}

proof fn counting_without_an_item<T: Owned>(
  items: [Item<T>],
  start: Size,
  end: Size,
  edition: Size,
) {
  require start < items.size, end < items.size, items[start].is_in(edition)
  claim shown(items.without(start)[..end], edition).size
    == shown(items[..end], edition).size - Int(start < end and not items[end].is_in(edition))

  if start < end {
    prove identical(items.without(start)[..end], items[..end + 1].without(start))
  }
}

// In an edition that has the item, it's an ordinary list's move.
proof fn moving_seen<T: Owned>(
  list: VariantList<T>,
  after: [Item<T>],
  through: Configuration,
  position: Int,
  target: Int,
  start: Size,
  end: Size,
  edition: Size,
) {
  require find_slot(list.items, through.number, position) == start
  require find_slot(list.items, through.number, target) == end
  require identical(after, inserted(list.items.without(start), end, list.items[start]))
  claim identical(shown(after, edition), list.values_after_move(through, position, target, edition))

  spec before = list.items
  if before[start].is_in(edition) {
    spec rest = before.without(start)
    prove shown(rest[..end], edition).size
        == list.destination(through, position, target, edition) by {
      keeping_order(before, through.number, start, end)
      counting_without_an_item(before, start, end, edition)
    }

    removing_seen(before, start, edition)
    inserting_seen(rest, end, before[start], edition)
  } else {
    moving_unseen(before, after, start, end, edition)
  }
}

// An item changes its position in just those editions that have one of the items that it passes.
proof fn passing_reorders<T: Owned>(
  list: VariantList<T>,
  through: Configuration,
  position: Int,
  target: Int,
  start: Size,
  end: Size,
  edition: Size,
) {
  require find_slot(list.items, through.number, position) == start
  require find_slot(list.items, through.number, target) == end
  claim list.would_reorder(through, position, target, edition)
    == (list.items[start].is_in(edition)
      and any item in passed_by(list.items, start, end) { item.is_in(edition) })

  spec items = list.items
  spec passed = passed_by(items, start, end)
  showing_nothing(passed, edition)
  if start < end {
    prove shown(items[..end + 1], edition).size
      == shown(items[..end], edition).size + Int(items[end].is_in(edition))
  }
}

// Counting an edition's items up to one that it has gives the position that finds that item again.
internal proof fn landing_on_an_item<T: Owned>(
  list: VariantList<T>,
  through: Configuration,
  position: Int,
  other: Configuration,
) {
  claim if list.is_shared(through, position, other.number) {
    list.slot(other, list.landing(through, position, other.number)) == list.slot(through, position)
  }

  if list.is_shared(through, position, other.number) {
    spec slot = list.slot(through, position)
    splitting_at_an_item(list.items, slot)
    showing_no_more(list.items[..slot], other.number)
    spec found = list.slot(other, list.landing(through, position, other.number))
    keeping_order(list.items, other.number, found, slot)
  }
}

proof fn selecting_one_more<T: Owned>(entries: [Entry<T>], entry: Entry<T>) {
  claim every edition: Size {
    identical(
      selected(entries + [entry], edition),
      selected(entries, edition)
        + if entry.condition.editions.has(edition) { [entry.value] } else { [] },
    )
  }
}
