// Giving an edition an item that another edition has.

part of variants

// A reuse of an item that the edition already has, at this position.
pub data AlreadyPresent { position: Size }

AlreadyPresent is Shown {
  fn text(self) -> Text { "the edition already has the item, at position {@position}" }
}

// A reuse that would have changed the order in this edition, which already has the item. Unlike in
// an OrderConflict, the edition may be in scope, so a wider scope doesn't help.
pub data ReuseConflict { edition: Configuration }

ReuseConflict is Shown {
  fn text(self) -> Text {
    "reusing the item there would reorder the edition {@edition}, which already has it"
  }
}

// Gives one edition the item that's at `source_position` of `source`, at a position that may be the
// end. Every offered edition in scope that lacks the item gets it too, with the source's value.
// Editions can't disagree about order, so the reuse is refused if one that already has the item
// would have to change.
pub fn VariantList.reuse(
  edit self,
  through: Configuration,
  position: Int,
  source: Configuration,
  source_position: Int,
  scope: Scope,
) fails NotOffered | OutOfRange | AlreadyPresent | ReuseConflict {
  require through.options == @options, source.options == @options, scope.suits(@options)

  @check_offered(through)
  start = @item_index(source, source_position)
  gap = @gap_index(through, position)
  if @items[start].is_in(through.number) {
    fail AlreadyPresent { position: count_in(@items[..start], through.number) }
  }

  end = nearest_index(@items, start, gap, through.number)
  holders = @items[start].editions()
  for item in passed_by(@items, start, end) {
    if item.find_edition(holders) is some(number) {
      fail ReuseConflict { edition: @options.numbered(number) }
    }
  }

  gainers = @offered_among(scope.editions(through)).difference(holders)
  var item = @items.remove(start)
  item.extend_to(gainers, source.number, edit @pool)
  @items.insert(end, item)
}

// Returns the nearest index that the item at `start` can move to, so that an edition which lacks it
// would see it in the gap before `items[gap]`.
fn nearest_index<T: Owned>(items: [Item<T>], start: Size, gap: Size, edition: Size) -> Size {
  require start < items.size, gap <= items.size

  if gap <= start { return gap }
  last_to_pass = items[start..gap].find_last_where(item => item.is_in(edition)) else return start
  start + last_to_pass
}
