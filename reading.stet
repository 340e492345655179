// Reading one edition, comparing the editions' sizes, and listing what's stored.

part of variants

// One value of an item, and where it's shown. `item` is the item's slot, which counts the items of
// all editions, in order.
pub data Entry<T: Owned> { item: Size, condition: Condition, value: T }

// An edition, and how many items it has.
pub data EditionSize { configuration: Configuration, size: Size }

// Returns the ordinary list that a configuration sees.
pub fn VariantList.edition<T: Owned + Copy>(self, through: Configuration) -> List<T> {
  require through.options == @options
  claim identical(result, @values(through.number))

  var values = List<T>()
  for item in @items {
    if item.value_in(through.number) is some(value) { values.push(value) }
  }

  values
}

// Returns how many items an edition has.
pub fn VariantList.size(self, through: Configuration) -> Size {
  require through.options == @options
  claim result == @values(through.number).size

  @pool.count_in(through.number)
}

// Returns the value at a position of an edition, or none if the position is out of range.
pub fn VariantList.get(self, through: Configuration, position: Int) -> read T? {
  require through.options == @options
  claim (result is not none) == (0 <= position < @values(through.number).size)
  claim if result is some(value) { identical(value, @values(through.number)[position]) }

  @items[try find_slot(@items, through.number, position)].value_in(through.number)
}

// Returns the condition under which the item at this position is present, with any value.
pub fn VariantList.condition_at(self, through: Configuration, position: Int) -> Condition? {
  require through.options == @options
  claim (result is not none) == (0 <= position < @values(through.number).size)
  claim if result is some(condition) {
    condition.options == @options and every edition: Size {
      condition.editions.has(edition) == @is_shared(through, position, edition)
    }
  }

  item = @items[try find_slot(@items, through.number, position)]
  @options.condition_of(Frozen.of(item.editions()))
}

// Returns the offered edition with the fewest items. In a tie, it's the first in
// `options.configurations()`.
pub fn VariantList.shortest(self) -> EditionSize {
  claim result.configuration.options == @options and @offers(result.configuration.number)
  claim result.size == @values(result.configuration.number).size
  claim every edition in 0..@options.configuration_count() {
    if @offers(edition) { result.size <= @values(edition).size }
  }

  claim every earlier in 0..result.configuration.number {
    if @offers(earlier) { result.size < @values(earlier).size }
  }

  @best_edition(:fewest)
}

// Returns the offered edition with the most items. In a tie, it's the first in
// `options.configurations()`.
pub fn VariantList.longest(self) -> EditionSize {
  claim result.configuration.options == @options and @offers(result.configuration.number)
  claim result.size == @values(result.configuration.number).size
  claim every edition in 0..@options.configuration_count() { result.size >= @values(edition).size }
  claim every earlier in 0..result.configuration.number {
    if @offers(earlier) { result.size > @values(earlier).size }
  }

  @best_edition(:most)
}

type Goal = fewest | most

fn Goal.prefers(self, size: Int, other: Int) -> Bool {
  if self is :fewest { size < other } else { size > other }
}

fn VariantList.best_edition(self, goal: Goal) -> EditionSize {
  sizes = @pool.counts(@options.configuration_count())
  var best: Size? = none
  for edition, size in sizes {
    invariant if best is some(number) { number < edition and not @withdrawn.has(number) }
    invariant every seen in 0..edition {
      @withdrawn.has(seen) or best is some(number) and not goal.prefers(sizes[seen], sizes[number])
    }

    invariant if best is some(number) {
      every seen in 0..number {
        @withdrawn.has(seen) or goal.prefers(sizes[number], sizes[seen])
      }
    }

    if @withdrawn.has(edition) { continue }
    if best is some(number) and not goal.prefers(size, sizes[number]) { continue }
    best = edition
  }

  number = best else panic("some edition is always offered")
  EditionSize { configuration: @options.numbered(number), size: sizes[number] }
}

// Returns the whole list, with its conditions. An item that was replaced in only some editions has
// an entry for each of its values.
pub fn VariantList.entries<T: Owned + Copy>(self) -> List<Entry<T>> {
  claim every edition: Size { identical(selected(result, edition), @values(edition)) }
  claim every entry in result {
    entry.condition.options == @options and entry.condition.can_be_met()
  }

  claim every entry in result { @holds(entry) }

  var entries = List<Entry<T>>()
  for slot, item in @items {
    invariant every edition: Size {
      identical(selected(entries, edition), shown(@items[..slot], edition))
    }

    invariant every entry in entries { @holds(entry) }

    for at, version in item.versions {
      invariant every edition: Size {
        identical(
          selected(entries, edition),
          shown(@items[..slot], edition) + values_of(item.versions[..at], edition),
        )
      }

      condition = @options.condition_of(version.editions)
      entry = Entry { item: slot, condition, value: version.value }
      proof showing_a_version(item, at)
      proof selecting_one_more(entries, entry)
      entries.push(entry)
    }
  }

  entries
}

// Returns how many items there are in all. One that several editions have counts once.
pub fn VariantList.item_count(self) -> Size {
  claim every edition: Size { result == @presence(edition).size }

  @items.size
}

// Returns how many different conditions are stored.
pub fn VariantList.condition_count(self) -> Size {
  claim result == @stored_conditions().size
  claim every set: Frozen<EditionSet> { @stored_conditions().count_of(set) == Int(@is_in_use(set)) }

  @pool.size()
}

// The values of the entries whose conditions an edition meets.
spec fn selected<T: Owned>(entries: [Entry<T>], edition: Size) -> [T] {
  entries.flat_map(entry => if entry.condition.editions.has(edition) { [entry.value] } else { [] })
}

// Whether the item that an entry names has the entry's value, wherever its condition is met.
spec fn VariantList.holds(self, entry: Entry<T>) -> Bool {
  entry.item < @items.size and every edition: Size {
    if entry.condition.editions.has(edition) {
      identical(@items[entry.item].shown_in(edition), [entry.value])
    }
  }
}

spec fn VariantList.stored_conditions(self) -> [Frozen<EditionSet>] { @pool.sets() }

// Whether some value is shown in exactly these editions.
spec fn VariantList.is_in_use(self, set: Frozen<EditionSet>) -> Bool {
  any item in @items { item.uses_of(set) > 0 }
}
