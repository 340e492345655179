// What a change to the list of all items does to each edition.

part of variants

proof fn inserting_an_item<T: Owned>(items: [Item<T>], index: Size, item: Item<T>) {
  require index <= items.size
  claim every edition: Size {
    identical(
      shown(items[..index] + [item] + items[index..], edition),
      shown(items[..index], edition) + item.shown_in(edition) + shown(items[index..], edition),
    )
  }

  claim every edition: Size {
    identical(
      shown(items, edition),
      shown(items[..index], edition) + shown(items[index..], edition),
    )
  }
}

proof fn splitting_at_an_item<T: Owned>(items: [Item<T>], index: Size) {
  require index < items.size
  claim every edition: Size {
    identical(
      shown(items, edition),
      shown(items[..index], edition)
        + items[index].shown_in(edition)
        + shown(items[index + 1..], edition),
    )
  }

  claim every edition: Size {
    identical(
      shown(items.without(index), edition),
      shown(items[..index], edition) + shown(items[index + 1..], edition),
    )
  }
}
