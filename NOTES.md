# Notes

## Open questions about the spec
- **May a clean merge drop an edit when one side changes an item and the other moves it?** The spec
  stops demanding that an edit survive once both sides touch the item, and doesn't say what's right
  instead. Both edits can be kept, so dropping one is reported as lost work, and a conflict counts
  as cautious.
- **Which edits are contradictory?** Here it's two edits of one item that can't both be kept: a
  deletion against a change or a move, two different changes, and two different places for one
  moved or inserted item.
- **Is a conflict unnecessary when both sides insert at one place?** Either order is accepted, so a
  right answer exists, and the conflict counts as cautious. It's never counted as damage.
- **How is a merged document read?** The spec has the tester supply only a merge and a builder.
  That's enough for text, where items are found by their markers. Any other type of document needs a
  third function, which lists its items.
- **How far can a reader be trusted?** It's only checked on documents that the builder made from
  right answers and from the three versions, so rule 5 stops there. One that skips repeats passes a
  merge that doubles its result, `find_items` passes conflict markers around two insertions, and one
  that can't read a merge's formatting gets the merge blamed. Trying it on wrong documents too would
  catch some of that, but would refuse builders that can't write them, such as those of maps.
- **Should two neighbors be swapped?** It's a common edit, but the documents don't show which of the
  two moved, so it isn't scripted, and a merge that drops every swap can get a perfect grade. It
  could be scripted against edits of other items, accepting either reading.
- **Should new content ever sort before the old?** A new item always has the greatest id, and a
  change always raises the version. So a merge that keeps the greater of two versions, and would
  undo a downgrade, can get a perfect grade. And if a builder sorts its items, every insertion lands
  at the end, whatever distance it's counted under. Scripting lower ones would add cases.
- **May a builder that sorts demand a sorted result?** With `grade_text` it does, even where order
  doesn't matter, since a result has to be just what the builder writes. Another order is Corrupted.

## Rules that must always hold
1. A merge that silently drops one side's edit is never called correct, unless the other side
   touched the same item.
2. When both sides insert at one place, either order is accepted.
3. Contradictory edits that are merged without a conflict are always reported.
4. A conflict is never counted as silent damage, and silent damage is never counted as a conflict.
5. A merge is never blamed unfairly. One that sees only the three documents can get a perfect grade,
   and a mistake in the builder or the reader stops the run.
6. A merge's grade doesn't depend on which side it calls ours.
7. Every case is counted once in the table, and every kind of problem in a row has a small example
   that really shows it.

## Other rules
- When an item is moved to the place where the other side inserts or moves another, either order is
  accepted.
- An inserted item stays where it was put, and doesn't follow a neighbor that the other side moves.
- An edit that both sides made is applied once, and a conflict over it is cautious.
- A change that's silently undone counts as both lost and resurrected.
- A version of an item that none of the three documents has counts as corrupted, and never as
  resurrected. A removed item that's back twice counts only as resurrected.
- Order, and whether a move was made, are judged among the wanted items only.
- A move's distance from the other edit is measured from whichever of its ends is closer.
- Where order doesn't matter, distances refer to the order in which items were given to the builder.
- A combination that no case has, such as a move in a base of two items, has no row.
