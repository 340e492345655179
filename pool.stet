// The conditions that a list's items use. Each is stored once, and only while it's in use.
import ./edition_set { EditionSet }

pub type Pool { uses: Map<Frozen<EditionSet>, Int> }
  claim every _, count in @uses { count > 0 }

pub fn Pool.new() -> Pool {
  claim every set: Frozen<EditionSet> { result.uses_of(set) == 0 }
  claim every edition: Size { result.uses_in(edition) == 0 }

  Pool { uses: Map() }
}

// Returns how many different conditions are stored.
pub fn Pool.size(self) -> Size { @uses.size }

// Counts one more use of a set, and returns the stored copy for the caller to hold in its place.
pub fn Pool.acquire(edit self, set: Frozen<EditionSet>) -> Frozen<EditionSet> {
  claim result == set
  claim every other: Frozen<EditionSet> {
    @uses_of(other) == (old self).uses_of(other) + Int(other == set)
  }

  claim every edition: Size {
    @uses_in(edition) == (old self).uses_in(edition) + Int(set.has(edition))
  }

  at = @uses.position_or_insert(set, 0)
  @uses.value_at(at) += 1
  @uses.key_at(at)
}

// Counts one use fewer, and forgets the set after its last.
internal fn Pool.release(edit self, set: Frozen<EditionSet>) {
  proved require @uses_of(set) > 0
  claim every other: Frozen<EditionSet> {
    @uses_of(other) == (old self).uses_of(other) - Int(other == set)
  }

  claim every edition: Size {
    @uses_in(edition) == (old self).uses_in(edition) - Int(set.has(edition))
  }

  if @uses[set] == 1 { @uses.swap_remove(set) } else { @uses[set] -= 1 }
}

// Returns how many uses are of conditions that hold in this edition.
pub fn Pool.count_in(self, edition: Size) -> Size {
  claim result == @uses_in(edition)

  var total = 0
  for set, count in @uses {
    if set.has(edition) { total += count }
  }

  total
}

// Returns `count_in` for each of the first `edition_count` editions, reading each set just once.
pub fn Pool.counts(self, edition_count: Size) -> List<Int> {
  claim result.size == edition_count
  claim every edition in 0..edition_count { result[edition] == @uses_in(edition) }

  var totals = List.filled(edition_count, 0)
  for set, count in @uses { set.add_to(edit totals, count) }
  totals
}

pub spec fn Pool.sets(self) -> [Frozen<EditionSet>] { @uses.keys() }

pub spec fn Pool.uses_of(self, set: Frozen<EditionSet>) -> Int { @uses.get(set) else 0 }

pub spec fn Pool.uses_in(self, edition: Size) -> Int {
  @uses.entry_list().sum(entry => if entry.key.has(edition) { entry.value } else { 0 })
}
