// How a move's positions relate to the slots of its relocation.

part of variants

// A move's words, which are about positions, say the same as a relocation's do about slots.
proof fn moving_is_relocating<T: Owned>(
  list: VariantList<T>,
  through: Configuration,
  position: Int,
  target: Int,
  start: Size,
  end: Size,
) {
  require find_slot(list.items, through.number, position) == start
  require find_slot(list.items, through.number, target) == end
  claim every edition: Size {
    list.would_reorder(through, position, target, edition) == list.would_shift(start, end, edition)
  }

  claim every edition: Size {
    identical(
      list.values_after_move(through, position, target, edition),
      list.values_after_relocation(start, end, edition),
    )
  }

  claim identical(
    list.values_after_relocation(start, end, through.number),
    moved(list.values(through.number), position, target),
  )

  // The two slots are in the same order as their positions.
  keeping_order(list.items, through.number, start, end)
  prove every edition: Size {
    if list.items[start].is_in(edition) {
      list.destination(through, position, target, edition) == list.position_at(start, end, edition)
    }
  } by {
    if list.items[start].is_in(edition) {
      counting_without_an_item(list.items, start, end, edition)
    }
  }
}

proof fn counting_without_an_item<T: Owned>(
  items: [Item<T>],
  start: Size,
  end: Size,
  edition: Size,
) {
  require start < items.size, end < items.size, items[start].is_in(edition)
  claim shown(items.without(start)[..end], edition).size
    == shown(items[..end], edition).size - Int(start < end and not items[end].is_in(edition))

  if start < end {
    prove identical(items.without(start)[..end], items[..end + 1].without(start))
  }
}
