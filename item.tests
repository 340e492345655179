test "an item is carried over to the copies of its editions, without the values that none has" {
  var before = Pool.new(), after = Pool.new()
  var item = Item.new("old", Frozen.of(EditionSet.below(3)), edit before)
  item.replace_in(Frozen.of(EditionSet.only(1)), "kept", edit before)
  item.replace_in(Frozen.of(EditionSet.only(2)), "lost", edit before)

  var carrier = Carrier.new([1, none, 0, 1, 3])
  carried = item.carried_over(edit carrier, edit after)
  expect [0, 1, 2, 3, 4].map(edition => copy (carried.value_in(edition) else "-"))
    == ["kept", "-", "old", "kept", "-"]
  expect carried.versions.size == 2 and after.size() == 2
}

test "the editions that an item is extended to join the version that the source shows" {
  var pool = Pool.new()
  var item = Item.new("old", Frozen.of(EditionSet.below(2)), edit pool)
  item.replace_in(Frozen.of(EditionSet.only(1)), "new", edit pool)

  item.extend_to(EditionSet.only(3), 1, edit pool)
  expect [0, 1, 2, 3].map(edition => copy (item.value_in(edition) else "-"))
    == ["old", "new", "-", "new"]
  expect item.versions.size == 2 and pool.size() == 2 and pool.count_in(3) == 1
}
