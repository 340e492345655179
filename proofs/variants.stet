// What a change to the list of all items does to each edition.
//
// A program that has claims proves ours again for its own type of item, searching from scratch. So
// a proof that takes a long search here may fail there, and should be given more steps.

part of variants

proof fn inserting_an_item<T: Owned>(items: [Item<T>], slot: Size, item: Item<T>) {
  require slot <= items.size
  claim every edition: Size {
    identical(
      shown(items[..slot] + [item] + items[slot..], edition),
      shown(items[..slot], edition) + item.shown_in(edition) + shown(items[slot..], edition),
    )
  }

  claim every edition: Size {
    identical(shown(items, edition), shown(items[..slot], edition) + shown(items[slot..], edition))
  }
}

proof fn splitting_at_an_item<T: Owned>(items: [Item<T>], slot: Size) {
  require slot < items.size
  claim every edition: Size {
    identical(
      shown(items, edition),
      shown(items[..slot], edition)
        + items[slot].shown_in(edition)
        + shown(items[slot + 1..], edition),
    )
  }

  claim every edition: Size {
    identical(
      shown(items.without(slot), edition),
      shown(items[..slot], edition) + shown(items[slot + 1..], edition),
    )
  }
}

// In an edition that has the item, taking it out is an ordinary list's removal.
proof fn removing_seen<T: Owned>(items: [Item<T>], slot: Size, edition: Size) {
  require slot < items.size

  spec values = shown(items, edition)
  spec position = shown(items[..slot], edition).size
  claim if items[slot].is_in(edition) {
    position < values.size
      and identical(items[slot].shown_in(edition), [values[position]])
      and identical(shown(items.without(slot), edition), values.without(position))
  } else {
    identical(shown(items.without(slot), edition), values)
  }
}

// In an edition that has the item, putting it in is an ordinary list's insert.
proof fn inserting_seen<T: Owned>(items: [Item<T>], slot: Size, item: Item<T>, edition: Size) {
  require slot <= items.size

  spec values = shown(items, edition)
  claim identical(
    shown(inserted(items, slot, item), edition),
    if item.is_in(edition) {
      inserted(values, shown(items[..slot], edition).size, item.shown_in(edition)[0])
    } else {
      values
    },
  )

  inserting_an_item(items, slot, item)
}

proof fn showing_one_more<T: Owned>(items: [Item<T>], slot: Size, edition: Size) {
  require slot < items.size
  claim shown(items[..slot + 1], edition).size
    == shown(items[..slot], edition).size + Int(items[slot].is_in(edition))
}

proof fn counting_what_is_shown<T: Owned>(items: [Item<T>], end: Size, edition: Size) {
  require end <= items.size
  claim items[..end].count(item => item.is_in(edition)) == shown(items[..end], edition).size

  if end > 0 { counting_what_is_shown(items, end - 1, edition) }
}

// A later slot has at least as many of an edition's items before it as an earlier one does.
proof fn counting_further<T: Owned>(items: [Item<T>], edition: Size, a: Size, b: Size) {
  require a <= items.size, b <= items.size
  claim if a <= b {
    shown(items[..a], edition).size <= shown(items[..b], edition).size
  }
}

// An edition shows nothing of some items just when it has none of them.
proof fn showing_nothing<T: Owned>(items: [Item<T>], edition: Size) {
  claim (shown(items, edition).size == 0) == every item in items { not item.is_in(edition) }
}

// An edition has no more items than are stored, so each of its positions fits in a Size.
proof fn showing_at_most_all<T: Owned>(items: [Item<T>], edition: Size) {
  claim shown(items, edition).size <= items.size
}

// Two of an edition's items have their positions in the same order as their slots.
proof fn keeping_order<T: Owned>(items: [Item<T>], edition: Size, a: Size, b: Size) {
  require a < items.size, b < items.size, items[a].is_in(edition), items[b].is_in(edition)
  claim (a < b) == (shown(items[..a], edition).size < shown(items[..b], edition).size)

  if a < b { splitting_at_an_item(items[..b], a) }
}

// Counting an edition's items up to one that it has gives the position that finds that item again.
internal proof fn landing_on_an_item<T: Owned>(
  list: VariantList<T>,
  through: Configuration,
  position: Int,
  other: Configuration,
) {
  claim if list.is_shared(through, position, other.number) {
    list.slot(other, list.landing(through, position, other.number)) == list.slot(through, position)
  }

  if list.is_shared(through, position, other.number) {
    spec slot = list.slot(through, position)
    splitting_at_an_item(list.items, slot)
    showing_at_most_all(list.items[..slot], other.number)
    spec found = list.slot(other, list.landing(through, position, other.number))
    keeping_order(list.items, other.number, found, slot)
  }
}

proof fn selecting_one_more<T: Owned>(entries: [Entry<T>], entry: Entry<T>) {
  claim every edition: Size {
    identical(
      selected(entries + [entry], edition),
      selected(entries, edition)
        + if entry.condition.editions.has(edition) { [entry.value] } else { [] },
    )
  }
}
