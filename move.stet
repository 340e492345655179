// Moving an item to another position.

part of variants

// A move that would have changed the order in this edition, which is outside its scope.
pub data OrderConflict { edition: Configuration }

OrderConflict is Shown {
  fn text(self) -> Text {
    "the move would reorder the edition {@edition}, which is out of scope"
  }
}

// Moves the item at a position of one edition so that it ends up at `target` there. It goes just
// past the item that's at `target` now. Editions can't disagree about order, so the move is refused
// if one that's out of scope has both this item and one that it would pass.
pub fn VariantList.move(edit self, through: Configuration, position: Int, target: Int, scope: Scope)
    fails NotOffered | OutOfRange | OrderConflict {
  require through.options == @options, scope.suits(@options)
  claim (fails NotOffered) == not (old self).offers(through.number)
  claim if fails NotOffered { edition } { edition == through }
  spec before = (old self).values(through.number)
  claim (fails OutOfRange)
    == (@offers(through.number) and not (0 <= position < before.size and 0 <= target < before.size))
  claim if fails OutOfRange { position: refused, size } {
    size == before.size and (refused == position or refused == target) and not (0 <= refused < size)
  }

  claim if scope is :everywhere { never fails OrderConflict }
  claim if fails OrderConflict { edition } {
    edition.options == @options
      and @offers(edition.number)
      and not scope.reaches(through, edition.number)
      and (old self).would_reorder(through, position, target, edition.number)
  }

  claim if succeeds {
    every edition: Size {
      if (old self).would_reorder(through, position, target, edition) {
        scope.reaches(through, edition)
      }
    }
  }

  claim @has_range_of(old self) and if fails { identical(self, old self) }
  claim every edition: Size {
    if not scope.reaches(through, edition) {
      identical(@values(edition), (old self).values(edition))
    }
  }

  claim if succeeds {
    identical(@values(through.number), inserted(before.without(position), target, before[position]))
  }

  claim if succeeds {
    every edition: Size {
      identical(@values(edition), (old self).values_after_move(through, position, target, edition))
    }
  }

  claim if succeeds {
    every edition: Size {
      @presence(edition) == moved(
        (old self).presence(edition),
        (old self).slot(through, position),
        (old self).slot(through, target),
      )
    }
  }

  @check_offered(through)
  (start, end) = (@item_slot(through, position), @item_slot(through, target))
  out_of_scope = @items[start].editions().difference(scope.editions(through))
  for item in passed_by(@items, start, end) {
    if item.find_edition(out_of_scope) is some(number) {
      proof passing_reorders(self, through, position, target, start, end, number)
      fail OrderConflict { edition: @options.numbered(number) }
    }
  }

  prove every edition: Size {
    if @would_reorder(through, position, target, edition) { scope.reaches(through, edition) }
  } by {
    passing_reorders(self, through, position, target, start, end, edition)
  }

  proof splitting_at_an_item(@items, start)
  item = @items.remove(start)
  proof inserting_an_item(@items, end, item)
  @items.insert(end, item)
  proof relocating_an_item(old @items, @items, start, end, (old @items)[start])
  prove every edition: Size {
    shown(@items, edition).size == shown(old @items, edition).size
  }

  prove every edition: Size {
    identical(@values(edition), (old self).values_after_move(through, position, target, edition))
  } by {
    moving_seen(old self, @items, through, position, target, start, end, edition)
  }

  prove every edition: Size {
    if not scope.reaches(through, edition) {
      identical(@values(edition), (old self).values(edition))
    }
  } by {
    moving_unseen(old @items, @items, start, end, edition)
  }
}

fn passed_by<T: Owned>(items: [Item<T>], start: Size, end: Size) -> [Item<T>] {
  require start < items.size, end < items.size

  if start < end { items[start + 1..end + 1] } else { items[end..start] }
}

// Where a move puts its item in another edition that has it, which is just past the target's place.
pub spec fn VariantList.destination(
  self,
  through: Configuration,
  position: Int,
  target: Int,
  other: Size,
) -> Int {
  before_target = @landing(through, target, other)
  if position < target and not @is_shared(through, target, other) {
    before_target - 1
  } else {
    before_target
  }
}

pub spec fn VariantList.values_after_move(
  self,
  through: Configuration,
  position: Int,
  target: Int,
  other: Size,
) -> [T] {
  if not @is_shared(through, position, other) { return @values(other) }
  moved(
    @values(other),
    @landing(through, position, other),
    @destination(through, position, target, other),
  )
}

// Whether a move would put its item at a different position of another edition.
pub spec fn VariantList.would_reorder(
  self,
  through: Configuration,
  position: Int,
  target: Int,
  other: Size,
) -> Bool {
  @is_shared(through, position, other)
    and @destination(through, position, target, other) != @landing(through, position, other)
}
