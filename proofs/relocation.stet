// What taking an item to another slot does to each edition.

part of variants

// An item changes its position in just those editions that have one of the items that it passes.
proof fn passing_shifts<T: Owned>(list: VariantList<T>, start: Size, end: Size) {
  require start < list.items.size, end < list.items.size

  spec items = list.items
  spec passed = passed_by(items, start, end)
  claim every edition: Size {
    list.would_shift(start, end, edition)
      == (items[start].is_in(edition) and any item in passed { item.is_in(edition) })
  } by {
    showing_nothing(passed, edition)
    if start < end {
      prove identical(items.without(start)[..end], items[..start] + passed)
    }
  }
}

// The items are the same ones, so the pool's counts are still right.
proof fn relocating_an_item<T: Owned>(before: [Item<T>], after: [Item<T>], start: Size, end: Size) {
  require start < before.size, end < before.size
  require identical(after, inserted(before.without(start), end, before[start]))
  claim every edition: Size {
    present(after, edition) == moved(present(before, edition), start, end)
  }

  claim every set: Frozen<EditionSet> {
    after.sum(item => item.uses_of(set)) == before.sum(item => item.uses_of(set))
  }

  claim every edition: Size { shown(after, edition).size == shown(before, edition).size }

  splitting_at_an_item(before, start)
}

// In an edition that has the item, it's an ordinary list's move, which may end where it began.
proof fn relocating_seen<T: Owned>(list: VariantList<T>, after: [Item<T>], start: Size, end: Size) {
  require start < list.items.size, end < list.items.size
  require identical(after, inserted(list.items.without(start), end, list.items[start]))
  claim every edition: Size {
    identical(shown(after, edition), list.values_after_relocation(start, end, edition))
      and (list.would_shift(start, end, edition)
        or identical(shown(after, edition), list.values(edition)))
  } by {
    // The item is taken out, and put back.
    removing_seen(list.items, start, edition)
    inserting_seen(list.items.without(start), end, list.items[start], edition)
  }
}
