// Moving an item to another position.

part of variants

// A move that would have changed the order in this edition, which is outside its scope.
pub data OrderConflict { edition: Configuration }

OrderConflict is Shown {
  fn text(self) -> Text {
    "the move would reorder the edition {@edition}, which is out of scope"
  }
}

// Moves the item at a position of one edition so that it ends up at `target` there. It goes just
// past the item that's at `target` now. Editions can't disagree about order, so the move is refused
// if one that's out of scope has both this item and one that it would pass.
pub fn VariantList.move(edit self, through: Configuration, position: Int, target: Int, scope: Scope)
    fails NotOffered | OutOfRange | OrderConflict {
  require through.options == @options, scope.suits(@options)
  claim (fails NotOffered) == not (old self).offers(through.number)
  claim if fails NotOffered { edition } { edition == through }
  spec before = (old self).values(through.number)
  claim (fails OutOfRange)
    == (@offers(through.number) and not (0 <= position < before.size and 0 <= target < before.size))
  claim if fails OutOfRange { position: refused, size } {
    size == before.size and (refused == position or refused == target) and not (0 <= refused < size)
  }

  claim if scope is :everywhere { never fails OrderConflict }
  claim if fails OrderConflict { edition } {
    edition.options == @options
      and @offers(edition.number)
      and not scope.reaches(through, edition.number)
      and (old self).would_reorder(through, position, target, edition.number)
  }

  claim if succeeds {
    every edition: Size {
      if (old self).would_reorder(through, position, target, edition) {
        scope.reaches(through, edition)
      }
    }
  }

  claim @has_range_of(old self) and if fails { identical(self, old self) }
  claim every edition: Size {
    if not scope.reaches(through, edition) {
      identical(@values(edition), (old self).values(edition))
    }
  }

  claim if succeeds {
    identical(@values(through.number), inserted(before.without(position), target, before[position]))
  }

  claim if succeeds {
    every edition: Size {
      identical(@values(edition), (old self).values_after_move(through, position, target, edition))
    }
  }

  claim if succeeds {
    every edition: Size {
      @presence(edition) == moved(
        (old self).presence(edition),
        (old self).slot(through, position),
        (old self).slot(through, target),
      )
    }
  }

  @check_offered(through)
  (start, end) = (@item_slot(through, position), @item_slot(through, target))
  proof moving_is_relocating(self, through, position, target, start, end)
  out_of_scope = @items[start].editions().difference(scope.editions(through))
  if @find_shifted(start, end, out_of_scope) is some(edition) { fail OrderConflict { edition } }
  @relocate(start, end)
}

// Where a move puts its item in another edition that has it, which is just past the target's place.
pub spec fn VariantList.destination(
  self,
  through: Configuration,
  position: Int,
  target: Int,
  other: Size,
) -> Int {
  before_target = @landing(through, target, other)
  if position < target and not @is_shared(through, target, other) {
    before_target - 1
  } else {
    before_target
  }
}

pub spec fn VariantList.values_after_move(
  self,
  through: Configuration,
  position: Int,
  target: Int,
  other: Size,
) -> [T] {
  if not @is_shared(through, position, other) { return @values(other) }
  moved(
    @values(other),
    @landing(through, position, other),
    @destination(through, position, target, other),
  )
}

// Whether a move would put its item at a different position of another edition. This is
// `would_shift`, for callers who have a move's two positions and not their slots, as
// `moving_is_relocating` shows.
pub spec fn VariantList.would_reorder(
  self,
  through: Configuration,
  position: Int,
  target: Int,
  other: Size,
) -> Bool {
  @is_shared(through, position, other)
    and @destination(through, position, target, other) != @landing(through, position, other)
}
