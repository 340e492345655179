# Notes

## Open questions
- **How many options is "a small set"?** Up to 16, which makes 65,536 editions. A condition takes a bit for each edition, so every further option would double its memory. More are refused.
- **What if a scope leaves out the edition that's being edited?** SPEC.md has the user name the *other* configurations, so the edited one is always in scope. The cases of a scope say so: `:only_here`, `:here_and(condition)` and `:everywhere`.
- **May an item be moved in only some of the editions that have it?** Only if the rest wouldn't notice. The move is refused if an edition outside its scope has both the item and one that it would pass, which may be hidden in the edition being edited. Removing the item and inserting a new one is always allowed, and the package takes those for two items even if their values are equal.
- **Should a move get around hidden items?** It doesn't. Say that the basic edition is [A, B] and the pro one is [A, P]. Moving A past B in the basic one alone is refused if P is stored before B, and allowed if P is stored after it, though no edition shows which. Moving B before A gives the same editions, and is allowed either way. The alternative is for a move to shift other items too, which would refuse less, but would change where those items translate to in editions that are out of scope.
- **Is an item that's replaced in some editions still one item?** Yes, with a value for each group of editions. So a warning that's inserted before "14 Nm" also comes before the "10 ft-lb" that it replaced, and removing one everywhere removes the other.
- **Should an item's equal values be merged?** They aren't, since values are never compared and needn't have `==`. Replacing an item with the same value under `pro` and then under `not pro` leaves two entries and two conditions, where merging would leave one. Every edition reads the same either way.

## Rules that must always hold
1. An edit never changes an edition outside its stated scope, and an edit that's refused changes nothing.
2. The edition that I edit changes just as an ordinary list would, and the same edit reaches every edition in its scope.
3. Two items appear in the same relative order in every edition that has both.
4. A translated position leads to the same item, or says that the other edition lacks it.
5. An item that no edition has any more is removed.
6. Equivalent conditions are stored once, and one that no item uses isn't stored.
7. No edition is shorter than the one that's reported as shortest, or longer than the longest.
8. Options' names pick just the editions that they describe, and a configuration or a condition of other options is never accepted.
9. An `OrderConflict` names an edition that's out of scope, and that the move would have reordered.

## Other rules
- An option's name is one word without parentheses, in which case matters, and can't be `and`, `or`, `not`, `always` or `never`. An unknown or repeated name is refused, but naming an option twice in a configuration is fine.
- Two sets of options are the same if they have the same names in the same order.
- Any of Unicode's spaces separates a condition's words, including a no-break one, and none can be in a name.
- Parentheses that are nested more than about 250 deep fail with `TooDeep`.
- Appending under a condition that can't be met stores nothing, and isn't an error.
