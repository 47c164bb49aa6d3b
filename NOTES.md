# Notes

## Open questions about the spec
There are none.

## Rules that must always hold
1. A clean merge is only called correct if every edit of both sides is in it.
2. When both sides insert different items at one place, either side's may come first.
3. Contradictory edits that are merged without a conflict are always reported, however well the
   other edits merge.
4. A conflict is never counted as silent damage, and silent damage is never counted as a conflict.
5. A merge that sees only the three documents can get a perfect grade. The run stops if one of those
   doesn't read back as the items that it was built from, and a merge is only called damaged if the
   right answers read back too. The reader is trusted on documents that the builder didn't make.
6. A merge's grade doesn't depend on which side it calls ours, even with a limit on each row.
7. Every case that's tried is counted once in the table, and every kind of problem in a row has a
   small example that really shows it. An example names its items as its documents do, and its case
   and answer, given to `judge`, give its verdict.
8. With a limit on each row, each case that's tried is one that the full run tries, and gets the
   same verdict. The options alone decide which they are. A row that has contradictory cases tries
   at least one.
9. A report that leaves cases out always says so, with the true numbers.

## Other rules
- When one side changes an item and the other moves or swaps it, both edits have to be kept.
  Dropping one is lost work, and a conflict is cautious.
- Edits are contradictory if they're two edits of one item that can't both be kept: a deletion
  against a change or a move, two different changes, two different versions of one inserted item, or
  two different places for one moved or inserted item.
- A conflict over two insertions at one place is cautious, since a right answer exists.
- Text needs only a builder and a merge, since its items are found by their markers. Any other type
  of document needs a third function, which lists its items.
- With `grade_text`, a builder that sorts demands a sorted result, even where order doesn't matter.
- A swap of two neighbors counts as a move. It's only paired with an edit for which it makes no
  difference which of the two moved, or with a deletion of one of them if each is its side's only
  edit. Then the survivor is the one that moved.
- A swap touches both of its items, and its distance is measured from the nearer.
- A swap is lost work whenever its two items are wanted and still in their old order, wherever they
  are.
- Two swapped items are among those that mark the old place of an item that the other side moved.
- Where neither side makes two edits, each change is tried with a lower version as well as a higher
  one. When both sides change one item, a lower is also tried against a higher, and against the same
  lower.
- Where order doesn't matter, each insertion is also tried with an id that sorts just where it's
  put, among all the items of the case. At one place, each side gets a turn at the lesser id. One
  item that the sides put at two places has no such id, and isn't tried again.
- When an item is moved to the place where the other side inserts or moves another, either order is
  accepted.
- An inserted item stays where it was put, and doesn't follow a neighbor that the other side moves.
- An edit that both sides made is applied once, and a conflict over it is cautious.
- A change that's silently undone counts as both lost and resurrected.
- A version of an item that none of the three documents has counts as corrupted, and never as
  resurrected. A removed item that's back twice counts only as resurrected.
- Order, and whether a move was made, are judged among the wanted items only.
- A move's distance from the other edit is measured from whichever of its ends is closer.
- Where order doesn't matter, distances refer to the order in which items were given to the builder.
- A combination that no case has, such as a move in a base of one item, has no row.
- Items that are put at different places keep the order of those places, even if all that was
  between them is deleted. One item that's put at two such places is still a contradiction.
- A block is only split by an item that the other side puts at its place. A moved item that's left
  in its old place, inside a block, is just lost work.
- Where order doesn't matter, a replacement is paired with any side. The builder is given the same
  items whichever side of the old item it's on, so that's one case, and it's measured from both.
- Where order doesn't matter, two new items with sorted ids are only put at one place in their
  sorted order. The opposite order is tried with the greatest ids.
- An example lists a side's two edits in the base's order, and a replacement as an insertion before
  the deleted item.
- On a base that's too large for two edits, the side that changes both ends always writes version 2.
  The other side's change of an end is tried with version 2 and with 3.
- A case in which neither side makes two edits has ids for just two new items.
- In a row that's over the limit, the cases in which both sides make the same edits get their share
  apart from the rest. It's rounded up, so a row that has any tries at least one.
- A size of base can be off its share of a row by a pair of cases or two, so it may get none.
- If a row's sample has no contradictory case, one of its cases gives way to one, both ways round.
  That's on a base of the same size if there's one to be had, and otherwise of the nearest.
