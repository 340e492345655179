// The edits that add, remove or change an item. None of them can reorder an edition, unlike those
// in move.stet and reuse.stet.

part of variants

// An edit through this edition, which isn't in the list's range.
pub data NotOffered { edition: Configuration }

NotOffered is Shown {
  fn text(self) -> Text { "the edition {@edition} isn't offered" }
}

fn VariantList.check_offered(self, through: Configuration) fails NotOffered {
  if @withdrawn.has(through.number) { fail NotOffered { edition: through } }
}

// Adds an item at the end of every offered edition that meets the condition. If none does, it's
// dropped.
pub fn VariantList.append(edit self, take value: T, condition: Condition) {
  require condition.options == @options
  claim @has_range_of(old self)
  claim every edition: Size {
    identical(
      @values(edition),
      (old self).values(edition) + if @picks(condition, edition) { [old value] } else { [] },
    )
  }

  spec is_stored = any edition: Size { (old self).picks(condition, edition) }
  claim every edition: Size {
    @presence(edition)
      == (old self).presence(edition) + if is_stored { [@picks(condition, edition)] } else { [] }
  }

  editions = @offered_among(condition.editions)
  if editions.is_empty() { return }
  item = Item.new(value, editions, edit @pool)
  @items.push(item)
}

// Inserts an item at a position, which may be the end, of one edition. Every offered edition in
// scope gets it at the position that `translate_gap` gives.
pub fn VariantList.insert(
  edit self,
  through: Configuration,
  position: Int,
  take value: T,
  scope: Scope,
) fails NotOffered | OutOfRange {
  require through.options == @options, scope.suits(@options)
  claim (fails NotOffered) == not (old self).offers(through.number)
  claim if fails NotOffered { edition } { edition == through }
  claim succeeds
    == (@offers(through.number) and 0 <= position <= (old self).values(through.number).size)
  claim if fails OutOfRange { position: refused, size } {
    refused == position and size == (old self).values(through.number).size
  }

  claim @has_range_of(old self) and if fails { identical(self, old self) }
  claim every edition: Size {
    if not scope.reaches(through, edition) {
      identical(@values(edition), (old self).values(edition))
    }
  }

  claim if succeeds {
    identical(
      @values(through.number),
      inserted((old self).values(through.number), position, old value),
    )
  }

  claim if succeeds {
    every edition: Size {
      if scope.reaches(through, edition) and @offers(edition) {
        identical(
          @values(edition),
          inserted(
            (old self).values(edition),
            (old self).landing(through, position, edition),
            old value,
          ),
        )
      }
    }
  }

  claim if succeeds {
    every edition: Size {
      @presence(edition) == inserted(
        (old self).presence(edition),
        (old self).slot(through, position),
        scope.reaches(through, edition) and @offers(edition),
      )
    }
  }

  @check_offered(through)
  slot = @gap_slot(through, position)
  editions = @offered_among(scope.editions(through))
  item = Item.new(value, editions, edit @pool)
  proof inserting_an_item(@items, slot, item)
  @items.insert(slot, item)
}

// Removes the item at a position of one edition from every edition in scope. Once no edition has
// it, it's gone from the list.
pub fn VariantList.remove(edit self, through: Configuration, position: Int, scope: Scope)
    fails NotOffered | OutOfRange {
  require through.options == @options, scope.suits(@options)
  claim (fails NotOffered) == not (old self).offers(through.number)
  claim if fails NotOffered { edition } { edition == through }
  claim succeeds
    == (@offers(through.number) and 0 <= position < (old self).values(through.number).size)
  claim if fails OutOfRange { position: refused, size } {
    refused == position and size == (old self).values(through.number).size
  }

  claim @has_range_of(old self) and if fails { identical(self, old self) }
  claim every edition: Size {
    if not scope.reaches(through, edition) {
      identical(@values(edition), (old self).values(edition))
    }
  }

  claim if succeeds {
    identical(@values(through.number), (old self).values(through.number).without(position))
  }

  claim if succeeds {
    every edition: Size {
      if scope.reaches(through, edition) {
        identical(
          @values(edition),
          if (old self).is_shared(through, position, edition) {
            (old self).values(edition).without((old self).landing(through, position, edition))
          } else {
            (old self).values(edition)
          },
        )
      }
    }
  }

  spec old_slot = (old self).slot(through, position)
  spec is_gone = every edition: Size {
    if (old self).is_shared(through, position, edition) { scope.reaches(through, edition) }
  }

  claim if succeeds and is_gone {
    every edition: Size {
      @presence(edition) == (old self).presence(edition).without(old_slot)
    }
  }

  claim if succeeds and not is_gone {
    every edition: Size {
      @presence(edition) == (old self).presence(edition).with_item_at(
        old_slot,
        (old self).is_shared(through, position, edition) and not scope.reaches(through, edition),
      )
    }
  }

  @check_offered(through)
  slot = @item_slot(through, position)
  proof splitting_at_an_item(@items, slot)
  _ = @items[slot].remove_from(scope.editions(through), edit @pool)
  proof splitting_at_an_item(@items, slot)
  proof some_edition_has(@items[slot])
  if @items[slot].versions.is_empty() { _ = @items.remove(slot) }
}

// Gives the item at a position of one edition a new value, in every edition in scope that has it.
// It's still the same item as in the other editions, so positions translate between the two.
pub fn VariantList.replace(
  edit self,
  through: Configuration,
  position: Int,
  take value: T,
  scope: Scope,
) fails NotOffered | OutOfRange {
  require through.options == @options, scope.suits(@options)
  claim (fails NotOffered) == not (old self).offers(through.number)
  claim if fails NotOffered { edition } { edition == through }
  claim succeeds
    == (@offers(through.number) and 0 <= position < (old self).values(through.number).size)
  claim if fails OutOfRange { position: refused, size } {
    refused == position and size == (old self).values(through.number).size
  }

  claim @has_range_of(old self) and if fails { identical(self, old self) }
  claim every edition: Size {
    if not scope.reaches(through, edition) {
      identical(@values(edition), (old self).values(edition))
    }
  }

  claim if succeeds {
    identical(
      @values(through.number),
      (old self).values(through.number).with_item_at(position, old value),
    )
  }

  claim if succeeds {
    every edition: Size {
      if scope.reaches(through, edition) {
        identical(
          @values(edition),
          if (old self).is_shared(through, position, edition) {
            (old self).values(edition)
              .with_item_at((old self).landing(through, position, edition), old value)
          } else {
            (old self).values(edition)
          },
        )
      }
    }
  }

  claim every edition: Size { @presence(edition) == (old self).presence(edition) }

  @check_offered(through)
  slot = @item_slot(through, position)
  proof splitting_at_an_item(@items, slot)
  @items[slot].replace_in(scope.editions(through), value, edit @pool)
  proof splitting_at_an_item(@items, slot)
}
