test "an item is carried over to the copies of its editions, without the values that none has" {
  var before = Pool.new(), after = Pool.new()
  var item = Item.new("old", Frozen.of(EditionSet.below(3)), edit before)
  item.replace_in(Frozen.of(EditionSet.only(1)), "kept", edit before)
  item.replace_in(Frozen.of(EditionSet.only(2)), "lost", edit before)

  var carrier = Carrier.new([1, none, 0, 1, 3])
  carried = item.carried_over(edit carrier, edit after)
  expect [0, 1, 2, 3, 4].map(edition => copy (carried.value_in(edition) else "-"))
    == ["kept", "-", "old", "kept", "-"]
  expect carried.versions.size == 2 and after.size() == 2
}
