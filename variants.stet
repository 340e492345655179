// One list with many editions. Each item is present only under certain settings of some yes-or-no
// options, and the list is read and edited by position through any one configuration.
//
// The code and the claims have three words for a place:
// - A *position* counts the items of one edition, from 0. It's what callers give and get.
// - A *gap* lies between an edition's items. Gap n is directly before position n, and the last gap
//   is at the edition's end.
// - A *slot* counts all the stored items, from 0, whichever editions have them. So it indexes
//   `items`. A gap's slot is that of the item after it, or `items.size` for the last gap.
//
// If A, P and B are stored, and an edition lacks P, then its B has position 1 and slot 2. Its gap 1
// has slot 2 as well, so an insert there goes after the hidden P.

pub module

part edits  // Append, insert, remove and replace.
part move
part positions   // Translations, and finding the slot of a position.
part range       // Which editions are offered.
part reading     // The calls that read an edition or the whole list.
part relocation  // What move and reuse share.
part reuse
part scope
part vocabulary  // The words that the claims share.
part proofs/move
part proofs/range
part proofs/relocation
part proofs/reuse
part proofs/variants

import scan
import ./carrier { Carrier }
import ./conditions { is_on_in, max_options }
import ./edition_set { EditionSet, origin_of }
import ./item { Item, showing_a_version, some_edition_has, values_of }
import ./pool { Pool }

pub type Options = conditions.Options
pub type OptionError = conditions.OptionError
pub type Configuration = conditions.Configuration
pub type Condition = conditions.Condition
pub type ParseError = scan.ParseError

// The items of all the editions are kept in one order, and an edition is those that it has. So no
// two editions can disagree about which of two items comes first.
//
// It's a mistake to pass a list a configuration or a condition of other options, and that panics.
pub type VariantList<T: Owned> {
  pub readonly options: Options,
  withdrawn: EditionSet,  // The editions that aren't offered.
  items: List<Item<T>>,
  pool: Pool,
}
  // Some edition is always offered.
  claim any edition in 0..@options.configuration_count() { not @withdrawn.has(edition) }
  // Every item is in some edition, and only in editions that are offered.
  claim every item in @items { item.versions.size > 0 }
  claim every item in @items {
    every edition: Size {
      if item.is_in(edition) {
        edition < @options.configuration_count() and not @withdrawn.has(edition)
      }
    }
  }
  // The pool has just the conditions that are in use, and its counts give each edition's size.
  claim every set: Frozen<EditionSet> {
    @pool.uses_of(set) == @items.sum(item => item.uses_of(set))
  }
  claim every edition: Size { @pool.uses_in(edition) == shown(@items, edition).size }

pub fn VariantList.new(options: Options) -> VariantList<T> {
  claim result.options == options
  claim every edition: Size { result.values(edition).size == 0 }
  claim every edition in 0..options.configuration_count() { result.offers(edition) }

  VariantList { options, withdrawn: EditionSet.empty(), items: [], pool: Pool.new() }
}
