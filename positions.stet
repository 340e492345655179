// Finding an edition's items among the stored ones, and translating positions between editions.

part of variants

// Where an item of one edition is in another. If it's missing, the number is where it would go.
pub type Place = at(Size) | missing(Size)

// A position that the edition doesn't have. `size` is that edition's size.
pub data OutOfRange { position: Int, size: Size }

OutOfRange is Shown {
  fn text(self) -> Text {
    "position {@position} is out of range in an edition of size {@size}"
  }
}

// Returns where the item at a position of one edition is in another edition.
pub fn VariantList.translate(
  self,
  through: Configuration,
  position: Int,
  other: Configuration,
) -> Place fails OutOfRange {
  require through.options == @options, other.options == @options
  claim succeeds == (0 <= position < @values(through.number).size)
  claim if fails OutOfRange { position: refused, size } {
    refused == position and size == @values(through.number).size
  }

  claim if succeeds {
    match result {
      :at(there) => @is_shared(through, position, other.number)
        and there == @landing(through, position, other.number)
      :missing(there) => not @is_shared(through, position, other.number)
        and there == @landing(through, position, other.number)
    }
  }

  slot = @item_slot(through, position)
  there = count_in(@items[..slot], other.number)
  if @items[slot].is_in(other.number) { :at(there) } else { :missing(there) }
}

// Translates a place between items, such as a cursor, which may also be at the end. The gap before
// an item stays directly before it, so this is where an insert would land in the other edition.
pub fn VariantList.translate_gap(
  self,
  through: Configuration,
  position: Int,
  other: Configuration,
) -> Size fails OutOfRange {
  require through.options == @options, other.options == @options
  claim succeeds == (0 <= position <= @values(through.number).size)
  claim if fails OutOfRange { position: refused, size } {
    refused == position and size == @values(through.number).size
  }

  claim if succeeds { result == @landing(through, position, other.number) }

  count_in(@items[..@gap_slot(through, position)], other.number)
}

// Returns the slot of the item at a position, or refuses the position.
fn VariantList.item_slot(self, through: Configuration, position: Int) -> Size fails OutOfRange {
  require through.options == @options
  claim succeeds == (0 <= position < @values(through.number).size)
  claim if fails OutOfRange { position: refused, size } {
    refused == position and size == @values(through.number).size
  }

  claim if succeeds { find_slot(@items, through.number, position) == result }

  find_slot(@items, through.number, position)
    else fail OutOfRange { position, size: @size(through) }
}

// Returns the slot that an item would get if it were inserted in an edition's gap.
fn VariantList.gap_slot(self, through: Configuration, position: Int) -> Size fails OutOfRange {
  require through.options == @options
  claim succeeds == (0 <= position <= @values(through.number).size)
  claim if fails OutOfRange { position: refused, size } {
    refused == position and size == @values(through.number).size
  }

  claim if succeeds {
    result <= @items.size
      and result == (find_slot(@items, through.number, position) else @items.size)
  }

  if position == @size(through) { @items.size } else { @item_slot(through, position) }
}

// Returns the slot of the item that's at an edition's position.
fn find_slot<T: Owned>(items: [Item<T>], edition: Size, position: Int) -> Size? {
  claim (result is not none) == (0 <= position < shown(items, edition).size)
  claim if result is some(slot) {
    slot < items.size
      and items[slot].is_in(edition)
      and shown(items[..slot], edition).size == position
  }

  var passed = 0
  for slot, item in items {
    invariant passed == shown(items[..slot], edition).size

    // The loop never runs past the position.
    invariant position < 0 or passed <= position

    proof splitting_at_an_item(items, slot)
    if not item.is_in(edition) { continue }
    if passed == position { return slot }
    passed += 1
  }

  none
}

// Returns how many of these items an edition has. For those before a slot, that's its position.
fn count_in<T: Owned>(items: [Item<T>], edition: Size) -> Size {
  claim result == shown(items, edition).size

  proof counting_what_is_shown(items, items.size, edition)
  items.count(item => item.is_in(edition))
}
