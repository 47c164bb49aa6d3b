# Notes

## Open questions about the spec
There are none.

## Rules that must always hold
1. A clean merge is only called correct if every edit of both sides is in it.
2. When both sides insert different items at one place, either side's may come first.
3. Contradictory edits that are merged without a conflict are always reported, however well the
   other edits merge.
4. A conflict is never counted as silent damage, and silent damage is never counted as a conflict.
5. A merge that sees only the three documents can get a perfect grade. The run stops if one of those
   doesn't read back as the items that it was built from, and a merge is only called damaged if the
   right answers read back too. The reader is trusted on documents that the builder didn't make.
6. A merge's grade doesn't depend on which side it calls ours, even with a limit on each row.
7. Every case that's tried is counted once in the table, and every kind of problem in a row has a
   small example that really shows it. An example names its items as its documents do, and its case
   and answer, given to `judge`, give its verdict.
8. With a limit on each row, each case that's tried is one that the full run tries, and gets the
   same verdict. The options alone decide which they are. A row that has contradictory cases tries
   at least one.
9. A report that leaves cases out always says so, with the true numbers.

## Other rules
- An item that's inserted or moved stays where it was put, and doesn't follow a neighbor that the
  other side moves. If the other side puts a different item there too, either may come first.
- Order, and whether a move was made, are judged among the wanted items only. A moved item's old
  place is marked by those that nobody moved, which include two that were swapped.
- A block is only split by an item that the other side puts at its place. A moved item that's left
  in its old place, inside a block, is just lost work.
- A combination that no case has, such as a move in a base of one item, has no row.
- Where order doesn't matter, a replacement is paired with any side. The builder is given the same
  items whichever side of the old item it's on, so that's one case, and it's measured from both.
- Where order doesn't matter, two new items with sorted ids are only put at one place in their
  sorted order. The opposite order is tried with the greatest ids.
- An example lists a side's two edits in the base's order, and a replacement as an insertion before
  the deleted item.
- In a row that's over the limit, the cases in which both sides make the same edits get their share
  apart from the rest, rounded up. A size of base can be off its share by a pair of cases or two, so
  it may get none. If no contradictory case is picked, one case gives way to one, both ways round,
  on a base of the same size or else of the nearest.
