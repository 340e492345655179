# Notes

## Open questions
None.

## Rules that must always hold
1. No call changes an edition that it should leave alone. That's one outside an edit's scope, one that already has a reused item, or one that a change of range keeps. A call that's refused changes nothing.
2. The edition that's being edited changes just as an ordinary list would, and the same edit reaches every offered edition in its scope. A reuse reaches those of them that lack the item.
3. A reused item is one item in all its editions, so the number of items doesn't change.
4. Two items appear in the same relative order in every edition that has both.
5. An `OrderConflict` names an offered edition that's out of scope, and that the move would have reordered.
6. A translated position leads to the same item, or says that the other edition lacks it.
7. Some edition is always offered. One that isn't offered is empty, and an edit through it is refused before any position is checked.
8. A new edition has exactly the items and values of the one that it came from.
9. Nothing is stored unless an offered edition uses it, whether it's an item, a value or a condition. Conditions that pick the same offered editions are stored once.
10. The editions that are reported as shortest and longest are offered, and no offered edition is shorter or longer.
11. Options' names pick just the editions that they describe, and a description picks just the offered editions that its condition does.
12. A configuration or a condition of other options is never accepted.
13. A program that uses the package can be released on a new machine, whatever its items' type. README.md gives the accepted limit on this, for a program that has claims of its own.

## Other rules
- Whether a hidden item blocks a move or a reuse depends on where it's stored. With the editions [A, B] and [A, P], moving A past B in the first alone is refused if P is stored before B, and allowed if it's stored after. Moving B before A is allowed either way. With [A, P] and [B], reusing A after B is refused or allowed in the same way.
- Values are never compared, so equal ones aren't merged. Replacing an item with the same value under `pro` and then under `not pro` leaves two entries. Removing an item and inserting its value elsewhere is always allowed, and makes a new item.
- An empty edition has one gap, at 0, which counts as its end. So an insert there goes last in the other editions in scope, and the gap translates to another edition's end, even from an edition that isn't offered.
- An option's name is one word without parentheses, in which case matters, and can't be `and`, `or`, `not`, `always` or `never`. Naming an option twice in a configuration or an offer is the same as naming it once.
- Any of Unicode's spaces separates a condition's words, including a no-break one, and none can be in a name.
- Parentheses that are nested more than about 250 deep fail with `TooDeep`.
- Two sets of options are the same if they have the same names in the same order. So after retiring the last option and adding one of the same name, configurations and conditions from before are accepted again, and mean the editions that have those names now.
- An offer with no names offers nothing, since each edition is then its own model.
- A list's only option can be retired, which leaves one edition.
