// What a change of range does to each edition.

part of variants

proof fn copying_one_more<T: Owned>(
  before: [Item<T>],
  slot: Size,
  after: [Item<T>],
  carried: Item<T>,
  origins: [Size?],
) {
  require slot < before.size, are_copies(before[..slot], after, origins)
  require every edition: Size {
    identical(
      carried.shown_in(edition),
      if origin_of(origins, edition) is some(origin) { before[slot].shown_in(origin) } else { [] },
    )
  }

  claim are_copies(before[..slot + 1], after + [carried], origins)
  claim if carried.versions.size == 0 { are_copies(before[..slot + 1], after, origins) }
}

proof fn offering_one_more<T: Owned>(
  list: VariantList<T>,
  condition: Condition,
  switched: Configuration,
  edition: Size,
) {
  require edition < list.options.configuration_count()
  claim list.new_below(condition, switched, edition + 1)
    == list.new_below(condition, switched, edition)
      + Int(list.would_offer(condition, switched, edition))
}

// So retiring an option loses no edition that has the setting which is kept.
proof fn putting_a_setting_back(edition: Size, bit: Size, option_count: Size) {
  require bit < option_count <= max_options, edition < 1 << option_count
  claim 0 <= without_setting(edition, bit) < 1 << (option_count - 1) by bits
  claim with_setting(without_setting(edition, bit), bit, is_on_in(edition, bit)) == edition by bits
}

spec fn without_setting(edition: Size, bit: Size) -> Int {
  if bit < max_options {
    (edition >> (bit + 1) << bit) | (edition & ((1 << bit) - 1))
  } else {
    edition
  }
}
