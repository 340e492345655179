type Members = List<u8> where it.size <= 64

fn set_of(editions: [u8]) -> EditionSet {
  var set = EditionSet.empty()
  for edition in editions { set = set.union(EditionSet.only(edition)) }
  set
}

test "sets combine as lists of their members do" (a: Members, b: Members) {
  (first, second) = (set_of(a), set_of(b))
  for edition in 0..300 {
    expect first.has(edition) == a.any(member => member == edition)
  }

  expect first.union(second) == set_of(b + a)
  expect first.intersection(second) == set_of(a.filter(edition => b.has(edition)))
  expect first.difference(second) == set_of(a.filter(edition => not b.has(edition)))
}

test "a probe misses just the sets that it shares nothing with" (a: Members, b: Members) {
  probe = Probe.new(Frozen.of(set_of(a)))
  others = b.filter(edition => not a.has(edition))
  expect probe.misses(set_of(others))
  for shared in a { expect not probe.misses(set_of(others + [shared])) }
}

test "a set that loses its last member is the empty set" {
  emptied = EditionSet.only(700).difference(EditionSet.below(701))
  expect emptied.is_empty() and emptied == EditionSet.empty()
}

test "a full set ends at its count" {
  count = each(0, 1, 63, 64, 65, 128)
  expect EditionSet.below(count) == set_of(List.filled_by(count, n => u8(n)))
}

type Origins = List<u8?> where it.size <= 200

test "a set's copies are the editions whose origins it has" (members: Members, drawn: Origins) {
  origins = drawn.map(origin => origin.map(number => Size(number)))
  expected = List
    .filled_by(drawn.size, edition => u8(edition))
    .filter(edition => drawn[edition] is some(origin) and members.has(origin))
  expect set_of(members).copies(origins) == set_of(expected)
}
