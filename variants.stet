// One list with many editions. Each item is present only under certain settings of some yes-or-no
// options, and the list is read and edited by position through any one configuration.

pub module

part edits, move, range, reading, reuse, scope, proofs/range, proofs/reuse, proofs/variants

import scan
import ./carrier { Carrier }
import ./conditions { is_on_in }
import ./edition_set { EditionSet, origin_of }
import ./item { Item, showing_a_version, some_edition_has, values_of }
import ./pool { Pool }

pub type Options = conditions.Options
pub type OptionError = conditions.OptionError
pub type Configuration = conditions.Configuration
pub type Condition = conditions.Condition
pub type ParseError = scan.ParseError

// Where an item of one edition is in another. If it's missing, the number is where it would go.
pub type Place = at(Size) | missing(Size)

// A position that the edition doesn't have. `size` is that edition's size.
pub data OutOfRange { position: Int, size: Size }

OutOfRange is Shown {
  fn text(self) -> Text {
    "position {@position} is out of range in an edition of size {@size}"
  }
}

// The items of all the editions are kept in one order, and an edition is those that it has. So no
// two editions can disagree about which of two items comes first.
//
// It's a mistake to pass a list a configuration or a condition of other options, and that panics.
pub type VariantList<T: Owned> {
  pub readonly options: Options,
  withdrawn: EditionSet,  // The editions that aren't offered.
  items: List<Item<T>>,
  pool: Pool,
}
  // Some edition is always offered.
  claim any edition in 0..@options.configuration_count() { not @withdrawn.has(edition) }
  // Every item is in some edition, and only in editions that are offered.
  claim every item in @items { item.versions.size > 0 }
  claim every item in @items {
    every edition: Size {
      if item.is_in(edition) {
        edition < @options.configuration_count() and not @withdrawn.has(edition)
      }
    }
  }
  // The pool has just the conditions that are in use, and its counts give each edition's size.
  claim every set: Frozen<EditionSet> {
    @pool.uses_of(set) == @items.sum(item => item.uses_of(set))
  }
  claim every edition: Size { @pool.uses_in(edition) == shown(@items, edition).size }

pub fn VariantList.new(options: Options) -> VariantList<T> {
  claim result.options == options
  claim every edition: Size { result.values(edition).size == 0 }
  claim every edition in 0..options.configuration_count() { result.offers(edition) }

  VariantList { options, withdrawn: EditionSet.empty(), items: [], pool: Pool.new() }
}

// Returns where the item at a position of one edition is in another edition.
pub fn VariantList.translate(
  self,
  through: Configuration,
  position: Int,
  other: Configuration,
) -> Place fails OutOfRange {
  require through.options == @options, other.options == @options
  claim succeeds == (0 <= position < @values(through.number).size)
  claim if fails OutOfRange { position: refused, size } {
    refused == position and size == @values(through.number).size
  }

  claim if succeeds {
    match result {
      :at(there) => @is_shared(through, position, other.number)
        and there == @landing(through, position, other.number)
      :missing(there) => not @is_shared(through, position, other.number)
        and there == @landing(through, position, other.number)
    }
  }

  index = @item_index(through, position)
  there = count_in(@items[..index], other.number)
  if @items[index].is_in(other.number) { :at(there) } else { :missing(there) }
}

// Translates a place between items, such as a cursor, which may also be at the end. The gap before
// an item stays directly before it, so this is where an insert would land in the other edition.
pub fn VariantList.translate_gap(
  self,
  through: Configuration,
  position: Int,
  other: Configuration,
) -> Size fails OutOfRange {
  require through.options == @options, other.options == @options
  claim succeeds == (0 <= position <= @values(through.number).size)
  claim if fails OutOfRange { position: refused, size } {
    refused == position and size == @values(through.number).size
  }

  claim if succeeds { result == @landing(through, position, other.number) }

  count_in(@items[..@gap_index(through, position)], other.number)
}

fn VariantList.item_index(self, through: Configuration, position: Int) -> Size fails OutOfRange {
  require through.options == @options
  claim succeeds == (0 <= position < @values(through.number).size)
  claim if fails OutOfRange { position: refused, size } {
    refused == position and size == @values(through.number).size
  }

  claim if succeeds { index_of(@items, through.number, position) == result }

  index_of(@items, through.number, position) else fail OutOfRange { position, size: @size(through) }
}

fn VariantList.gap_index(self, through: Configuration, position: Int) -> Size fails OutOfRange {
  require through.options == @options
  claim succeeds == (0 <= position <= @values(through.number).size)
  claim if fails OutOfRange { position: refused, size } {
    refused == position and size == @values(through.number).size
  }

  claim if succeeds {
    result <= @items.size
      and result == (index_of(@items, through.number, position) else @items.size)
  }

  if position == @size(through) { @items.size } else { @item_index(through, position) }
}

fn count_in<T: Owned>(items: [Item<T>], edition: Size) -> Size {
  claim result == shown(items, edition).size

  proof counting_what_is_shown(items, items.size, edition)
  items.count(item => item.is_in(edition))
}

// Returns where in `items` the item at an edition's position is.
fn index_of<T: Owned>(items: [Item<T>], edition: Size, position: Int) -> Size? {
  claim (result is not none) == (0 <= position < shown(items, edition).size)
  claim if result is some(index) {
    index < items.size
      and items[index].is_in(edition)
      and shown(items[..index], edition).size == position
  }

  var passed = 0
  for index, item in items {
    invariant passed == shown(items[..index], edition).size

    // The loop never runs past the position.
    invariant position < 0 or passed <= position

    proof splitting_at_an_item(items, index)
    if not item.is_in(edition) { continue }
    if passed == position { return index }
    passed += 1
  }

  none
}

// The claims above describe a list by its editions' values, as these define them.
pub spec fn VariantList.values(self, edition: Size) -> [T] { shown(@items, edition) }

// Whether an edition has each of the stored items. Values can't show that two editions have the
// same item, so each edit also claims what it does to this.
pub spec fn VariantList.presence(self, edition: Size) -> [Bool] { present(@items, edition) }

// How many stored items come before the one at this position, or before the end.
pub spec fn VariantList.slot(self, through: Configuration, position: Int) -> Size {
  index_of(@items, through.number, position) else @items.size
}

// Whether another edition also has the item that's at this position.
pub spec fn VariantList.is_shared(
  self,
  through: Configuration,
  position: Int,
  other: Size,
) -> Bool {
  index_of(@items, through.number, position) is some(index) and @items[index].is_in(other)
}

// How many of another edition's items come before the item at this position, or before the end.
pub spec fn VariantList.landing(self, through: Configuration, position: Int, other: Size) -> Int {
  shown(@items[..@slot(through, position)], other).size
}

spec fn inserted<T: Exact>(values: [T], position: Int, value: T) -> [T] {
  if 0 <= position <= values.size { values[..position] + [value] + values[position..] } else { [] }
}

spec fn moved<T: Exact>(values: [T], position: Int, target: Int) -> [T] {
  if 0 <= position < values.size {
    inserted(values.without(position), target, values[position])
  } else {
    []
  }
}

spec fn shown<T: Owned>(items: [Item<T>], edition: Size) -> [T] {
  items.flat_map(item => item.shown_in(edition))
}

spec fn present<T: Owned>(items: [Item<T>], edition: Size) -> [Bool] {
  items.map(item => item.is_in(edition))
}
