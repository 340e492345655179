// Every change of range says which of the old editions each new one is a copy of. An edition that's
// kept is a copy of itself, though its number may have changed.
import ./edition_set { EditionSet, origin_of }

// Carries conditions over from the old editions to the new ones. Many items share a condition, so
// each is only worked out once.
pub type Carrier {
  pub readonly origins: List<Size?>,
  carried: Map<Frozen<EditionSet>, Frozen<EditionSet>>,
}
  claim every before, after in @carried { is_carried(before, after, @origins) }

pub fn Carrier.new(take origins: List<Size?>) -> Carrier {
  claim result.origins == old origins

  Carrier { origins, carried: Map() }
}

// Returns the new editions whose origins are in the set.
pub fn Carrier.carry(edit self, set: Frozen<EditionSet>) -> Frozen<EditionSet> {
  claim @origins == old @origins and is_carried(set, result, @origins)

  if @carried.get(set) is some(known) { return known }
  copies = Frozen.of(set.copies(@origins))
  @carried[set] = copies
  copies
}

spec fn is_carried(before: EditionSet, after: EditionSet, origins: [Size?]) -> Bool {
  every edition: Size {
    after.has(edition) == (origin_of(origins, edition) is some(origin) and before.has(origin))
  }
}
