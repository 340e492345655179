// One list with many editions. Each item is present only under certain settings of some yes-or-no
// options, and the list is read and edited by position through any one configuration.

pub module

part edits, move, range, reuse, scope, proofs/range, proofs/reuse, proofs/variants

import scan
import ./carrier { Carrier }
import ./conditions { is_on_in }
import ./edition_set { EditionSet, origin_of }
import ./item { Item, showing_a_version, some_edition_has, values_of }
import ./pool { Pool }

pub type Options = conditions.Options
pub type OptionError = conditions.OptionError
pub type Configuration = conditions.Configuration
pub type Condition = conditions.Condition
pub type ParseError = scan.ParseError

// Where an item of one edition is in another. If it's missing, the number is where it would go.
pub type Place = at(Size) | missing(Size)

// One value of an item, and where it's shown. `item` counts the items of all editions, in order.
pub data Entry<T: Owned> { item: Size, condition: Condition, value: T }

// An edition, and how many items it has.
pub data EditionSize { configuration: Configuration, size: Size }

// A position that the edition doesn't have. `size` is that edition's size.
pub data OutOfRange { position: Int, size: Size }

OutOfRange is Shown {
  fn text(self) -> Text {
    "position {@position} is out of range in an edition of size {@size}"
  }
}

// The items of all the editions are kept in one order, and an edition is those that it has. So no
// two editions can disagree about which of two items comes first.
//
// It's a mistake to pass a list a configuration or a condition of other options, and that panics.
pub type VariantList<T: Owned> {
  pub readonly options: Options,
  withdrawn: EditionSet,  // The editions that aren't offered.
  items: List<Item<T>>,
  pool: Pool,
}
  // Some edition is always offered.
  claim any edition in 0..@options.configuration_count() { not @withdrawn.has(edition) }
  // Every item is in some edition, and only in editions that are offered.
  claim every item in @items { item.versions.size > 0 }
  claim every item in @items {
    every edition: Size {
      if item.is_in(edition) {
        edition < @options.configuration_count() and not @withdrawn.has(edition)
      }
    }
  }
  // The pool has just the conditions that are in use, and its counts give each edition's size.
  claim every set: Frozen<EditionSet> {
    @pool.uses_of(set) == @items.sum(item => item.uses_of(set))
  }
  claim every edition: Size { @pool.uses_in(edition) == shown(@items, edition).size }

pub fn VariantList.new(options: Options) -> VariantList<T> {
  claim result.options == options
  claim every edition: Size { result.values(edition).size == 0 }
  claim every edition in 0..options.configuration_count() { result.offers(edition) }

  VariantList { options, withdrawn: EditionSet.empty(), items: [], pool: Pool.new() }
}

// Returns the ordinary list that a configuration sees.
pub fn VariantList.edition<T: Owned + Copy>(self, through: Configuration) -> List<T> {
  require through.options == @options
  claim identical(result, @values(through.number))

  var values = List<T>()
  for item in @items {
    if item.value_in(through.number) is some(value) { values.push(value) }
  }

  values
}

// Returns how many items an edition has.
pub fn VariantList.size(self, through: Configuration) -> Size {
  require through.options == @options
  claim result == @values(through.number).size

  @pool.count_in(through.number)
}

// Returns the value at a position of an edition, or none if the position is out of range.
pub fn VariantList.get(self, through: Configuration, position: Int) -> read T? {
  require through.options == @options
  claim (result is not none) == (0 <= position < @values(through.number).size)
  claim if result is some(value) { identical(value, @values(through.number)[position]) }

  @items[try index_of(@items, through.number, position)].value_in(through.number)
}

// Returns the condition under which the item at this position is present, with any value.
pub fn VariantList.condition_at(self, through: Configuration, position: Int) -> Condition? {
  require through.options == @options
  claim (result is not none) == (0 <= position < @values(through.number).size)
  claim if result is some(condition) {
    condition.options == @options and every edition: Size {
      condition.editions.has(edition) == @is_shared(through, position, edition)
    }
  }

  item = @items[try index_of(@items, through.number, position)]
  @options.condition_of(Frozen.of(item.editions()))
}

// Returns the offered edition with the fewest items. In a tie, it's the first in
// `options.configurations()`.
pub fn VariantList.shortest(self) -> EditionSize {
  claim result.configuration.options == @options and @offers(result.configuration.number)
  claim result.size == @values(result.configuration.number).size
  claim every edition in 0..@options.configuration_count() {
    if @offers(edition) { result.size <= @values(edition).size }
  }

  claim every earlier in 0..result.configuration.number {
    if @offers(earlier) { result.size < @values(earlier).size }
  }

  @best_edition(:fewest)
}

// Returns the offered edition with the most items. In a tie, it's the first in
// `options.configurations()`.
pub fn VariantList.longest(self) -> EditionSize {
  claim result.configuration.options == @options and @offers(result.configuration.number)
  claim result.size == @values(result.configuration.number).size
  claim every edition in 0..@options.configuration_count() { result.size >= @values(edition).size }
  claim every earlier in 0..result.configuration.number {
    if @offers(earlier) { result.size > @values(earlier).size }
  }

  @best_edition(:most)
}

type Goal = fewest | most

fn Goal.prefers(self, size: Int, other: Int) -> Bool {
  if self is :fewest { size < other } else { size > other }
}

fn VariantList.best_edition(self, goal: Goal) -> EditionSize {
  sizes = @pool.counts(@options.configuration_count())
  var best: Size? = none
  for edition, size in sizes {
    invariant if best is some(number) { number < edition and not @withdrawn.has(number) }
    invariant every seen in 0..edition {
      @withdrawn.has(seen) or best is some(number) and not goal.prefers(sizes[seen], sizes[number])
    }

    invariant if best is some(number) {
      every seen in 0..number {
        @withdrawn.has(seen) or goal.prefers(sizes[number], sizes[seen])
      }
    }

    if @withdrawn.has(edition) { continue }
    if best is some(number) and not goal.prefers(size, sizes[number]) { continue }
    best = edition
  }

  number = best else panic("some edition is always offered")
  EditionSize { configuration: @options.numbered(number), size: sizes[number] }
}

// Returns the whole list, with its conditions. An item that was replaced in only some editions has
// an entry for each of its values.
pub fn VariantList.entries<T: Owned + Copy>(self) -> List<Entry<T>> {
  claim every edition: Size { identical(selected(result, edition), @values(edition)) }
  claim every entry in result {
    entry.condition.options == @options and entry.condition.can_be_met()
  }

  claim every entry in result { @holds(entry) }

  var entries = List<Entry<T>>()
  for index, item in @items {
    invariant every edition: Size {
      identical(selected(entries, edition), shown(@items[..index], edition))
    }

    invariant every entry in entries { @holds(entry) }

    for at, version in item.versions {
      invariant every edition: Size {
        identical(
          selected(entries, edition),
          shown(@items[..index], edition) + values_of(item.versions[..at], edition),
        )
      }

      condition = @options.condition_of(version.editions)
      entry = Entry { item: index, condition, value: version.value }
      proof showing_a_version(item, at)
      proof selecting_one_more(entries, entry)
      entries.push(entry)
    }
  }

  entries
}

// Returns how many items there are in all. One that several editions have counts once.
pub fn VariantList.item_count(self) -> Size {
  claim every edition: Size { result == @presence(edition).size }

  @items.size
}

// Returns how many different conditions are stored.
pub fn VariantList.condition_count(self) -> Size {
  claim result == @stored_conditions().size
  claim every set: Frozen<EditionSet> { @stored_conditions().count_of(set) == Int(@is_in_use(set)) }

  @pool.size()
}

// Returns where the item at a position of one edition is in another edition.
pub fn VariantList.translate(
  self,
  through: Configuration,
  position: Int,
  other: Configuration,
) -> Place fails OutOfRange {
  require through.options == @options, other.options == @options
  claim succeeds == (0 <= position < @values(through.number).size)
  claim if fails OutOfRange { position: refused, size } {
    refused == position and size == @values(through.number).size
  }

  claim if succeeds {
    match result {
      :at(there) => @is_shared(through, position, other.number)
        and there == @landing(through, position, other.number)
      :missing(there) => not @is_shared(through, position, other.number)
        and there == @landing(through, position, other.number)
    }
  }

  index = @item_index(through, position)
  there = count_in(@items[..index], other.number)
  if @items[index].is_in(other.number) { :at(there) } else { :missing(there) }
}

// Translates a place between items, such as a cursor, which may also be at the end. The gap before
// an item stays directly before it, so this is where an insert would land in the other edition.
pub fn VariantList.translate_gap(
  self,
  through: Configuration,
  position: Int,
  other: Configuration,
) -> Size fails OutOfRange {
  require through.options == @options, other.options == @options
  claim succeeds == (0 <= position <= @values(through.number).size)
  claim if fails OutOfRange { position: refused, size } {
    refused == position and size == @values(through.number).size
  }

  claim if succeeds { result == @landing(through, position, other.number) }

  count_in(@items[..@gap_index(through, position)], other.number)
}

fn VariantList.item_index(self, through: Configuration, position: Int) -> Size fails OutOfRange {
  require through.options == @options
  claim succeeds == (0 <= position < @values(through.number).size)
  claim if fails OutOfRange { position: refused, size } {
    refused == position and size == @values(through.number).size
  }

  claim if succeeds { index_of(@items, through.number, position) == result }

  index_of(@items, through.number, position) else fail OutOfRange { position, size: @size(through) }
}

fn VariantList.gap_index(self, through: Configuration, position: Int) -> Size fails OutOfRange {
  require through.options == @options
  claim succeeds == (0 <= position <= @values(through.number).size)
  claim if fails OutOfRange { position: refused, size } {
    refused == position and size == @values(through.number).size
  }

  claim if succeeds {
    result <= @items.size
      and result == (index_of(@items, through.number, position) else @items.size)
  }

  if position == @size(through) { @items.size } else { @item_index(through, position) }
}

fn count_in<T: Owned>(items: [Item<T>], edition: Size) -> Size {
  claim result == shown(items, edition).size

  proof counting_what_is_shown(items, items.size, edition)
  items.count(item => item.is_in(edition))
}

// Returns where in `items` the item at an edition's position is.
fn index_of<T: Owned>(items: [Item<T>], edition: Size, position: Int) -> Size? {
  claim (result is not none) == (0 <= position < shown(items, edition).size)
  claim if result is some(index) {
    index < items.size
      and items[index].is_in(edition)
      and shown(items[..index], edition).size == position
  }

  var passed = 0
  for index, item in items {
    invariant passed == shown(items[..index], edition).size

    // The loop never runs past the position.
    invariant position < 0 or passed <= position

    proof splitting_at_an_item(items, index)
    if not item.is_in(edition) { continue }
    if passed == position { return index }
    passed += 1
  }

  none
}

// The claims above describe a list by its editions' values, as these define them.
pub spec fn VariantList.values(self, edition: Size) -> [T] { shown(@items, edition) }

// Whether an edition has each of the stored items. Values can't show that two editions have the
// same item, so each edit also claims what it does to this.
pub spec fn VariantList.presence(self, edition: Size) -> [Bool] { present(@items, edition) }

// How many stored items come before the one at this position, or before the end.
pub spec fn VariantList.slot(self, through: Configuration, position: Int) -> Size {
  index_of(@items, through.number, position) else @items.size
}

spec fn VariantList.stored_conditions(self) -> [Frozen<EditionSet>] { @pool.sets() }

// Whether some value is shown in exactly these editions.
spec fn VariantList.is_in_use(self, set: Frozen<EditionSet>) -> Bool {
  any item in @items { item.uses_of(set) > 0 }
}

// Whether the item that an entry names has the entry's value, wherever its condition is met.
spec fn VariantList.holds(self, entry: Entry<T>) -> Bool {
  entry.item < @items.size and every edition: Size {
    if entry.condition.editions.has(edition) {
      identical(@items[entry.item].shown_in(edition), [entry.value])
    }
  }
}

// Whether another edition also has the item that's at this position.
pub spec fn VariantList.is_shared(
  self,
  through: Configuration,
  position: Int,
  other: Size,
) -> Bool {
  index_of(@items, through.number, position) is some(index) and @items[index].is_in(other)
}

// How many of another edition's items come before the item at this position, or before the end.
pub spec fn VariantList.landing(self, through: Configuration, position: Int, other: Size) -> Int {
  shown(@items[..@slot(through, position)], other).size
}

spec fn inserted<T: Exact>(values: [T], position: Int, value: T) -> [T] {
  if 0 <= position <= values.size { values[..position] + [value] + values[position..] } else { [] }
}

spec fn moved<T: Exact>(values: [T], position: Int, target: Int) -> [T] {
  if 0 <= position < values.size {
    inserted(values.without(position), target, values[position])
  } else {
    []
  }
}

// The values of the entries whose conditions an edition meets.
spec fn selected<T: Owned>(entries: [Entry<T>], edition: Size) -> [T] {
  entries.flat_map(entry => if entry.condition.editions.has(edition) { [entry.value] } else { [] })
}

spec fn shown<T: Owned>(items: [Item<T>], edition: Size) -> [T] {
  items.flat_map(item => item.shown_in(edition))
}

spec fn present<T: Owned>(items: [Item<T>], edition: Size) -> [Bool] {
  items.map(item => item.is_in(edition))
}
