test "a set is stored once, until its last use is released" {
  var pool = Pool.new()
  first = pool.acquire(Frozen.of(EditionSet.below(1)))
  second = pool.acquire(Frozen.of(EditionSet.only(0)))
  _ = pool.acquire(Frozen.of(EditionSet.below(2)))
  expect pool.size() == 2 and pool.count_in(0) == 3 and pool.count_in(1) == 1
  pool.release(first)
  expect pool.size() == 2 and pool.count_in(0) == 2
  pool.release(second)
  expect pool.size() == 1 and pool.count_in(0) == 1
}
