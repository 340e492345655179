# Notes

## Open questions
None.

## Rules that must always hold
1. An edit never changes an edition outside its stated scope, and an edit that's refused changes nothing.
2. The edition that I edit changes just as an ordinary list would, and the same edit reaches every offered edition in its scope. A reuse reaches those of them that lack the item.
3. Two items appear in the same relative order in every edition that has both.
4. A translated position leads to the same item, or says that the other edition lacks it.
5. Some edition is always offered, and nothing is stored only for editions that aren't. An item or a value that no offered edition has any more is removed.
6. Conditions that pick the same offered editions are stored once, and one that no item uses isn't stored.
7. The editions that are reported as shortest and longest are offered, and no offered edition is shorter or longer.
8. Options' names pick just the editions that they describe, and a configuration or a condition of other options is never accepted.
9. An `OrderConflict` names an offered edition that's out of scope, and that the move would have reordered.
10. Changing the range never changes an edition that's kept, a new edition has exactly the items and values of the one it came from, and a refused change changes nothing.
11. An edition that isn't offered is empty, and an edit through it is refused before any position is checked.
12. A description picks just the offered editions that its condition does.
13. A reused item is one item in all its editions, and the number of items doesn't change.
14. Reusing an item never changes an edition that already has it, or one outside the scope.
15. A program that uses the package can be released on a new machine, whatever its items' type.

## Other rules
- A list has up to 16 options, which makes 65,536 editions. A condition takes a bit for each edition, so every further option would double its memory.
- The edition that's being edited is always in scope.
- A move is refused if an offered edition outside its scope has both the item and one that it would pass, which may be hidden in the edition being edited. Removing the item and inserting a new one is always allowed, and makes two items even if their values are equal.
- A move doesn't shift other items to get around hidden ones. With the editions [A, B] and [A, P], moving A past B in the first alone is refused if P is stored before B, and allowed if it's stored after. Moving B before A is allowed either way.
- A reuse doesn't shift other items to get around hidden ones either. With the editions [A, P] and [B], reusing A after B is refused if P is stored before B, and allowed if it's stored after.
- A reuse checks that its edition is offered, then the source's position, then its own, then that its edition lacks the item, and last the order of the editions that have it.
- A reused item goes between its two new neighbours, as near as it can to its present place among the entries, and the other items keep their order there. The editions that gain it show the source's value, and share that value's entry.
- An item that's replaced in some editions is still one item, with a value for each group of editions.
- An item's equal values aren't merged, since values are never compared. Replacing an item with the same value under `pro` and then under `not pro` leaves two entries.
- An option's name is one word without parentheses, in which case matters, and can't be `and`, `or`, `not`, `always` or `never`. An unknown or repeated name is refused, but naming an option twice in a configuration or an offer is the same as naming it once.
- Two sets of options are the same if they have the same names in the same order. So after retiring the last option and adding one of the same name, configurations and conditions from before are accepted again, and mean the editions that have those names now.
- A description prefers options that are on, even if that's longer. With three regions, `not eu` is described as `us or uk`.
- Any of Unicode's spaces separates a condition's words, including a no-break one, and none can be in a name.
- Parentheses that are nested more than about 250 deep fail with `TooDeep`.
- An insert into an empty edition is at its end, so it goes last in the other editions in scope.
- An offer with no names offers nothing, since each edition is then its own model.
- The last option can be retired, which leaves one edition.
- An edition that isn't offered has one gap, at 0. As in any empty edition, that's its end, so it translates to the other edition's end.
