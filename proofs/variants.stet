// What a change to the list of all items does to each edition.

part of variants

proof fn inserting_an_item<T: Owned>(items: [Item<T>], index: Size, item: Item<T>) {
  require index <= items.size
  claim every edition: Size {
    identical(
      shown(items[..index] + [item] + items[index..], edition),
      shown(items[..index], edition) + item.shown_in(edition) + shown(items[index..], edition),
    )
  }

  claim every edition: Size {
    identical(
      shown(items, edition),
      shown(items[..index], edition) + shown(items[index..], edition),
    )
  }
}

proof fn splitting_at_an_item<T: Owned>(items: [Item<T>], index: Size) {
  require index < items.size
  claim every edition: Size {
    identical(
      shown(items, edition),
      shown(items[..index], edition)
        + items[index].shown_in(edition)
        + shown(items[index + 1..], edition),
    )
  }

  claim every edition: Size {
    identical(
      shown(items.without(index), edition),
      shown(items[..index], edition) + shown(items[index + 1..], edition),
    )
  }
}

// In a move, an item trades places with the run of items that it passes.
proof fn trading_places<T: Owned>(
  before: [Item<T>],
  after: [Item<T>],
  low: Size,
  middle: Size,
  high: Size,
) {
  require low <= middle <= high <= before.size
  require identical(
    after,
    before[..low] + before[middle..high] + before[low..middle] + before[high..],
  )
  claim every edition: Size {
    identical(
      shown(before, edition),
      shown(before[..low], edition)
        + shown(before[low..middle], edition)
        + shown(before[middle..high], edition)
        + shown(before[high..], edition),
    )
  }

  claim every edition: Size {
    identical(
      shown(after, edition),
      shown(before[..low], edition)
        + shown(before[middle..high], edition)
        + shown(before[low..middle], edition)
        + shown(before[high..], edition),
    )
  }
}

proof fn showing_nothing<T: Owned>(items: [Item<T>], edition: Size) {
  claim if every item in items { not item.is_in(edition) } { shown(items, edition).size == 0 }
}

// A move leaves an edition alone if it lacks the item, or all of those that are passed.
proof fn moving_unseen<T: Owned>(
  before: [Item<T>],
  after: [Item<T>],
  start: Size,
  end: Size,
  edition: Size,
) {
  require start < before.size, end < before.size
  require identical(after, inserted(before.without(start), end, before[start]))
  require not before[start].is_in(edition)
    or every item in passed_by(before, start, end) { not item.is_in(edition) }
  claim identical(shown(after, edition), shown(before, edition))

  showing_nothing(passed_by(before, start, end), edition)
  if start < end {
    trading_places(before, after, start, start + 1, end + 1)
  } else {
    trading_places(before, after, end, start, start + 1)
  }
}

// In an edition that has both the item and its target, it's an ordinary list's move.
proof fn moving_seen<T: Owned>(
  before: [Item<T>],
  after: [Item<T>],
  start: Size,
  end: Size,
  edition: Size,
) {
  require start < before.size, end < before.size
  require identical(after, inserted(before.without(start), end, before[start]))
  require before[start].is_in(edition), before[end].is_in(edition)

  spec values = shown(before, edition)
  spec position = shown(before[..start], edition).size
  claim position < values.size
  claim identical(
    shown(after, edition),
    inserted(values.without(position), shown(before[..end], edition).size, values[position]),
  )

  spec rest = before.without(start)
  splitting_at_an_item(before, start)
  inserting_an_item(rest, end, before[start])
  prove shown(rest[..end], edition).size == shown(before[..end], edition).size by {
    if start < end {
      prove identical(rest[..end], before[..end + 1].without(start))
    }
  }
}
