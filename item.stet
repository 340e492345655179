// One item of a list, across all of its editions.
//
// A function with a `proved require` has to be `internal`. If it's `pub`, even in a private module,
// every program that uses the package has to prove it again, for its own type of item.
import ./carrier { Carrier }
import ./edition_set { EditionSet, Probe, origin_of }
import ./pool { Pool }

// An item's value in some editions.
pub data Version<T: Owned> { editions: Frozen<EditionSet>, value: T }

// An item starts with one version, and gains another when it's replaced in only some editions. Its
// versions share one place in the list, so no edit can come between them.
//
// Each call that gives a version a condition, or takes one away, counts that in the list's pool.
pub type Item<T: Owned> { pub readonly versions: List<Version<T>> }
  claim every version in @versions { not version.editions.is_empty() }
  claim every edition: Size { @shown_in(edition).size <= 1 }

internal fn Item.new(take value: T, editions: Frozen<EditionSet>, edit pool: Pool) -> Item<T> {
  proved require not editions.is_empty()
  claim every edition: Size {
    identical(result.shown_in(edition), if editions.has(edition) { [old value] } else { [] })
  }

  claim is_recounted(old pool, pool, [], result.versions)

  Item { versions: [Version { editions: pool.acquire(editions), value }] }
}

pub fn Item.is_in(self, edition: Size) -> Bool {
  claim result == (@shown_in(edition).size == 1)

  @versions.any(version => version.editions.has(edition))
}

pub fn Item.value_in(self, edition: Size) -> read T? {
  claim if result is some(value) {
    identical(@shown_in(edition), [value])
  } else {
    @shown_in(edition).size == 0
  }

  for version in @versions {
    if version.editions.has(edition) { return version.value }
  }

  none
}

// Returns the editions that have the item, in any version.
pub fn Item.editions(self) -> EditionSet {
  claim every edition: Size { result.has(edition) == @is_in(edition) }

  var editions = EditionSet.empty()
  for version in @versions { editions = editions.union(version.editions) }
  editions
}

// Returns one of these editions that has the item, if any does.
pub fn Item.find_edition(self, among: EditionSet) -> Size? {
  claim if result is some(edition) { among.has(edition) and @is_in(edition) }
  claim if result is none {
    every edition: Size { not (among.has(edition) and @is_in(edition)) }
  }

  for version in @versions {
    if among.find_shared(version.editions) is some(edition) { return edition }
  }

  none
}

// Takes the item out of these editions, and returns those of them that had it. A version that's
// left with none is dropped.
internal fn Item.remove_from(
  edit self,
  editions: Frozen<EditionSet>,
  edit pool: Pool,
) -> EditionSet {
  proved require every set: Frozen<EditionSet> { pool.uses_of(set) >= @uses_of(set) }
  claim every edition: Size {
    identical(
      @shown_in(edition),
      if editions.has(edition) { [] } else { (old self).shown_in(edition) },
    )
  }

  claim every edition: Size {
    result.has(edition) == (editions.has(edition) and (old self).is_in(edition))
  }

  claim is_recounted(old pool, pool, old @versions, @versions)

  probe = Probe.new(editions)
  var kept = List<Version<T>>(), removed = EditionSet.empty()
  for at, version in take @versions.take() {
    invariant every edition: Size {
      identical(
        values_of(kept, edition),
        if editions.has(edition) { [] } else { values_of((old @versions)[..at], edition) },
      )
    }

    invariant every edition: Size {
      removed.has(edition)
        == (editions.has(edition) and values_of((old @versions)[..at], edition).size > 0)
    }

    invariant is_recounted(old pool, pool, (old @versions)[..at], kept)

    // An item may have a version for every edition, so one that isn't reached has to cost little.
    if probe.misses(version.editions) {
      kept.push(version)
      continue
    }

    removed = removed.union(version.editions.intersection(editions))
    remaining = version.editions.difference(editions)
    pool.release(version.editions)
    if not remaining.is_empty() {
      kept.push(Version { editions: pool.acquire(Frozen.of(remaining)), value: version.value })
    }
  }

  @versions = kept
  removed
}

// Gives the item a new value in those of these editions that have it.
internal fn Item.replace_in(
  edit self,
  editions: Frozen<EditionSet>,
  take value: T,
  edit pool: Pool,
) {
  proved require every set: Frozen<EditionSet> { pool.uses_of(set) >= @uses_of(set) }
  claim every edition: Size {
    identical(
      @shown_in(edition),
      if editions.has(edition) and (old self).is_in(edition) {
        [old value]
      } else {
        (old self).shown_in(edition)
      },
    )
  }

  claim is_recounted(old pool, pool, old @versions, @versions)

  changed = @remove_from(editions, edit pool)
  if changed.is_empty() { return }
  @versions.push(Version { editions: pool.acquire(Frozen.of(changed)), value })
}

// Puts the item in these editions, which lack it. They join the version that `source` shows.
internal fn Item.extend_to(edit self, editions: EditionSet, source: Size, edit pool: Pool) {
  proved require every set: Frozen<EditionSet> { pool.uses_of(set) >= @uses_of(set) }
  proved require @is_in(source)
  proved require every edition: Size { not (editions.has(edition) and @is_in(edition)) }
  claim every edition: Size {
    identical(
      @shown_in(edition),
      (old self).shown_in(if editions.has(edition) { source } else { edition }),
    )
  }

  claim @versions.size == old @versions.size
  claim is_recounted(old pool, pool, old @versions, @versions)

  at = @versions.find_where(version => version.editions.has(source))
    else panic("the source has the item")
  widened = @versions[at].editions.union(editions)
  proof splitting_at_a_version(@versions, at)
  pool.release(@versions[at].editions)
  @versions[at].editions = pool.acquire(Frozen.of(widened))
  proof splitting_at_a_version(@versions, at)
}

// Returns the item as it is after a change of range, and counts it in the new pool. A version whose
// editions have all gone is dropped.
pub fn Item.carried_over(take self, edit carrier: Carrier, edit pool: Pool) -> Item<T> {
  claim carrier.origins == old carrier.origins
  claim every edition: Size {
    identical(result.shown_in(edition), copied_values(old @versions, carrier.origins, edition))
  }

  claim is_recounted(old pool, pool, [], result.versions)

  var kept = List<Version<T>>()
  for at, version in take @versions {
    invariant carrier.origins == old carrier.origins
    invariant every edition: Size {
      identical(
        values_of(kept, edition),
        copied_values((old @versions)[..at], carrier.origins, edition),
      )
    }

    invariant every other in kept { not other.editions.is_empty() }
    invariant is_recounted(old pool, pool, [], kept)

    editions = carrier.carry(version.editions)
    if not editions.is_empty() {
      kept.push(Version { editions: pool.acquire(editions), value: version.value })
    }
  }

  Item { versions: kept }
}

spec fn copied_values<T: Owned>(versions: [Version<T>], origins: [Size?], edition: Size) -> [T] {
  if origin_of(origins, edition) is some(origin) { values_of(versions, origin) } else { [] }
}

// Whether the pool `after` counts the `gained` versions in place of the `lost` ones.
pub spec fn is_recounted<T: Owned>(
  before: Pool,
  after: Pool,
  lost: [Version<T>],
  gained: [Version<T>],
) -> Bool {
  (every set: Frozen<EditionSet> {
    after.uses_of(set) == before.uses_of(set) - uses_among(lost, set) + uses_among(gained, set)
  })
    and every edition: Size {
      after.uses_in(edition)
        == before.uses_in(edition) - values_of(lost, edition).size + values_of(gained, edition).size
    }
}

// What the item adds to an edition: its value there, or nothing.
pub spec fn Item.shown_in(self, edition: Size) -> [T] { values_of(@versions, edition) }

pub spec fn values_of<T: Owned>(versions: [Version<T>], edition: Size) -> [T] {
  versions.flat_map(version => if version.editions.has(edition) { [version.value] } else { [] })
}

pub spec fn Item.uses_of(self, set: Frozen<EditionSet>) -> Int { uses_among(@versions, set) }

spec fn uses_among<T: Owned>(versions: [Version<T>], set: Frozen<EditionSet>) -> Int {
  versions.count(version => version.editions == set)
}

pub proof fn some_edition_has<T: Owned>(item: Item<T>) {
  claim item.versions.size == 0 or any edition: Size { item.is_in(edition) }
}

pub proof fn showing_a_version<T: Owned>(item: Item<T>, at: Size) {
  require at < item.versions.size
  claim every edition: Size {
    if item.versions[at].editions.has(edition) {
      identical(item.shown_in(edition), [item.versions[at].value])
    }
  }
}

proof fn splitting_at_a_version<T: Owned>(versions: [Version<T>], at: Size) {
  require at < versions.size
  claim every edition: Size {
    identical(
      values_of(versions, edition),
      values_of(versions[..at], edition)
        + (if versions[at].editions.has(edition) { [versions[at].value] } else { [] })
        + values_of(versions[at + 1..], edition),
    )
  }
}
