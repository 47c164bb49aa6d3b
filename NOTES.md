# Notes

## Open questions about the spec
- **May a clean merge drop an edit when one side changes an item and the other moves it?** The spec
  stops demanding that an edit survive once both sides touch the item, and doesn't say what's right
  instead. Both edits can be kept, so dropping one is reported as lost work, and a conflict counts
  as cautious.
- **Which edits are contradictory?** Here it's two edits of one item that can't both be kept: a
  deletion against a change or a move, two different changes, and two different places for one
  moved or inserted item.
- **Is a conflict unnecessary when both sides insert at one place?** Either order is accepted, so a
  right answer exists, and the conflict counts as cautious. It's never counted as damage.
- **How is a merged document read?** The spec has the tester supply only a merge and a builder.
  That's enough for text, where items are found by their markers. Any other type of document needs a
  third function, which lists its items.

## Rules that must always hold
1. A merge that silently drops one side's edit is never called correct, unless the other side
   touched the same item.
2. When both sides insert at one place, either order is accepted.
3. Contradictory edits that are merged without a conflict are always reported.
4. A conflict is never counted as silent damage, and silent damage is never counted as a conflict.
5. A merge is never blamed unfairly. One that sees only the three documents can get a perfect grade,
   and a mistake in the builder or the reader stops the run.
6. Every case is counted once in the table, and every kind of problem in a row has a small example
   that really shows it.

## Other rules
- When an item is moved to the place where the other side inserts or moves another, either order is
  accepted.
- An inserted item stays where it was put, and doesn't follow a neighbor that the other side moves.
- An edit that both sides made is applied once, and a conflict over it is cautious.
- A change that's silently undone counts as both lost and resurrected.
- A version of an item that none of the three documents has counts as corrupted, and never as
  resurrected. A removed item that's back twice counts only as resurrected.
- Order is judged among the wanted items only. One that's repeated is on the wrong side of another,
  or still in its old place, only if all of its copies are.
- A move's distance from the other edit is measured from whichever of its ends is closer.
- Where order doesn't matter, distances refer to the order in which items were given to the builder.
- A combination that no case has, such as a move in a base of two items, has no row.
