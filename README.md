# mergeintent

Grades a three-way merge function for lost work, resurrected content and unnecessary conflicts. It
edits two copies of a base in ways whose intended combination is known, runs your merge on each, and
returns a table by combination of edits, with the smallest example of each problem.

## Grading a merge of text

Add this folder to your Stet program with `stet add DIR tools/mergeintent`. Then give it a way to
build a document from items, and a merge that returns none for a conflict.

```stet
import diff
import tools/mergeintent { Item, grade_text }

fn lines(items: [Item]) -> Text { items.map(item => "{item.marker()}\n").join("") }

fn merge_lines(base: Str, ours: Str, theirs: Str) -> Text? {
  diff.merge(base, ours, theirs).text().map(merged => merged.utf8_lossy())
}

fn main() -> u8 {
  report = grade_text(lines, merge_lines)
  Console.print("{report}")
  if report.total.damaged == 0 { 0 } else { 1 }
}
```

This is part of what it prints. B1 is item B as the base has it, and B2 or B0 is a changed B.

```text
Edits                   Cases  Correct  Cautious  Damaged  Lost  Resurrected  Missed conflict  Misordered  Corrupted
insert + insert          1425      855        90      480     .            .              480           .          .
delete + move            1848      700       868      280     .           56              224           .          .
change + change           888      664       224        .     .            .                .           .          .
two edits + two edits  149189    79095     69618      476     .            .              476           .          .
Total                  193884   100668     91284     1932     .           56             1876           .          .

Silent damage: delete + move, same item
  base    A1 B1 C1
  ours    B1 C1     (deletes A)
  theirs  B1 C1 A1  (moves A to the end)
  merged  B1 C1 A1
  wanted  a conflict
  - contradictory edits were merged without a conflict
```

The builder writes each item's `marker()`, such as `itemB1`, once and in order, with any other text
around it. `name()`, such as `itemB`, stays the same when the item changes, so it suits a key. A
clean result has to be just what the builder would write for its items, so a lost comma counts as
damage. To check that, the builder is given whatever items the result has, so it mustn't fail on a
repeated or unknown one. A builder that sorts its items demands a sorted result, even with
`is_ordered: false`, and any other order is Corrupted. demo/main.stet also grades records of several
lines.

## Grading any other document

`grade` takes your own type of document, and a function that lists its items, or returns none if
it's malformed. An `Item` is just an `id` and a `version`. This grades a merge of maps:

```stet
import tools/mergeintent { Item, Options, grade }

type Settings = Map<Size, Size>

fn build(items: [Item]) -> Settings { Map.of(items, item => (item.id, item.version)) }
fn list_items(map: Settings) -> List<Item>? { map.map((id, version) => Item { id, version }) }

fn overlay(_base: Settings, ours: Settings, theirs: Settings) -> Settings? {
  var merged = copy ours
  for id, version in theirs { merged[id] = version }
  merged
}

fn main() {
  report = grade(build, list_items, overlay, Options { is_ordered: false })
  Console.print(report.table())
}
```

For text that the merge reformats, read it with `text => some(find_items(text))`. That sees
only the markers, so have it return none for broken text, such as leftover `<<<<<<<` lines.

Each document is read back before the merge sees it. Before a merge is called damaged, the right
answers are built and read back too. If a document doesn't give the items that it was built from,
the call fails with `Unreadable`, and the merge isn't blamed. A failure or a panic in one of your
functions ends the run too, and is passed on to you.

## What's tried

Each side inserts, deletes, changes or moves one item, or swaps two neighbors, or one side does
nothing. Every such pair is tried, apart from some with swaps, and both ways round, on bases of
`min_items` to `max_items` items. The default of 0 to 8 makes 16,659 such merges, or 6,795 with
no order. A limit of 16 makes 330,000, and 32 makes 8 million. A side also makes two edits, as
below, which brings the default to 193,884 merges, or 173,362 with no order. That takes the example
above a second. Nothing is random.

Three or more edits on one side, and nested documents, aren't scripted. Nor are some pairings with a
swap or a replacement, as below. **Damage that a merge only does in those goes unseen.**

A swap counts as a move, and any other move passes at least two items. The documents don't show
which of two neighbors moved, so a swap is only tried where that makes no difference. That's against
no edit, the same swap, a change of any item, and any other edit that neither deletes nor moves one
of the two, nor puts an item just before, between or just after them. Two different swaps need an
item between them.

A swap is also tried against a deletion of one of its two items, if each side makes just that edit.
The surviving item is taken to be the one that moved, so the edits don't contradict each other, and
the right merge is the deleting side's document. No other pairing with a swap is tried, and one that
you write as a `Case` panics.

Each change is tried with a higher version and with a lower one, so B1 becomes B2 or B0. When both
sides change one item, they're also tried with different versions: B2 against B3, and B0 against B2.
A new item has version 1, but each case in which both sides just insert the same item is also tried
with version 1 against version 2. That's a contradiction, wherever the two are put.

If the document has an order, a new item always has the greatest id. With `is_ordered: false`,
nothing is moved or swapped, and each insertion is also tried with an id that sorts just where it's
put, so that A C becomes A B C. When both sides put different items at one place, each gets a turn
at the lesser. One item that they put at two places has no such id, and isn't tried again.

### Two edits

A side may also make any two insertions, deletions or changes of different items, or a move or a
swap and a change of any item, even a moved one. Each such side is tried against every side of no,
one or two edits, both ways round. New items and versions are tried both shared and not, and new ids
in every order, but lower versions aren't tried, and nor are two versions of one new item. Where
order doesn't matter, nothing moves, and new items also get ids that sort where they're put.

These cases are many, so they're only tried on bases of up to `max_items_for_two_edits` items, as
well as within the other two limits. Its default is 5, and at 8 there are 1.8 million cases in all.
Each larger base, if it has at least two items, gets just one side with two edits, which changes the
first item and the last to version 2. That's tried against every side of no or one edit, as on a
small base. No other two edits are tried so far apart. With `max_items_for_two_edits: none`, each
side makes just one edit.

The rules for single edits apply between each edit of ours and each of theirs, including the limits
on swaps. If any such pair is contradictory, only a conflict is Correct. Otherwise a clean merge has
to hold every edit, with a shared one applied once. Where order matters:

- A side's two new items at one place are a block, and keep their order. If the other side inserts
  or moves other items there, either side's may come first. One inside the block is Misordered.
- If both sides insert the same item at that place, any order that keeps each side's is right. The
  same two items in opposite orders are contradictory.
- An item that's put between two that the other side deletes survives.
- An insertion just before or after an item that its own side deletes is a replacement. The
  documents don't show which, so it stands at both places, also for the limits on swaps. It's only
  tried where the other side puts nothing at either place, replaces the same item, or makes just one
  insertion. Another replacement of the item, or an insertion just before or after it, counts as an
  insertion at the same place: either may come first, and the same item is applied once.

### A quick run

If your merge is slow, set `max_cases_per_row`. By default there's no limit. A limit below 10
panics, as a `min_items` above `max_items` does.

```stet
report = grade_text(lines, merge_lines, Options { max_cases_per_row: 100 })
```

**Such a run can miss rare damage,** so do a full one too from time to time. If any case was left
out, the table by combination ends with a line under Total:

```text
Total                   1962     1286       606       70     .            4               66           .          .
Tried 1962 of 193884 cases
```

A row with no more cases than the limit is tried whole. A larger one gets as many as the limit, or
one fewer, since a case is always tried both ways round. They're spread through the row, so that
each size of base gets about its share. A row that has contradictory cases tries at least one of
them, though not one of each kind. The options alone decide which they are, so two runs can be
compared.

Your functions aren't called for a case that's left out. All counts and examples are of the cases
that were tried, and an example is the smallest of those. The cases that are left out still have to
be counted, which takes about 5 seconds for 10 million.

## Reading a report

| Column | What it counts |
|-|-|
| Correct | A clean merge with every edit, or a conflict over contradictory edits |
| Cautious | A conflict over edits that could have been combined |
| Damaged | A clean merge that's wrong. It also counts in one or more of the columns below |
| Lost | An item, a change, a move or a swap is missing |
| Resurrected | Something that was deleted or overwritten is back |
| Missed conflict | The edits were contradictory, whatever the result was |
| Misordered | Items are out of order, or one is inside a block |
| Corrupted | An item is repeated or made up, or the result is malformed |

Two edits are contradictory if one deletes an item that the other changes or moves, or if they give
one item different contents or different places. That includes an item that both insert.

A distance is the number of the base's items between two edits. A move is measured from the closer
of its ends, and a swap from the nearer of its items. Distances refer to the order in which items
were given to the builder, even if it sorts them or order doesn't matter.

A side with two edits is of the kind "two edits", in rows such as "insert + two edits". Such a
case's distance is that of its nearest pair of edits, one from each side.

| To get | Use |
|-|-|
| The tables | `report.table()`, `report.distance_table()`, `row.distance_table()` |
| One combination | `report.row(:delete, :move)` or `report.row(:insert, :two_edits)`, or loop over `report.rows` |
| The counts | `report.total`, `row.tally` or either's `by_distance`, and then `correct`, `cautious`, `damaged` or `cases_with(:lost_work)` |
| How many cases a limit left out | `report.cases_left_out` |
| The examples | `row.examples`, each with its `case`, its `verdict` and the `base`, `ours`, `theirs` and `merged` documents |
| An example's real text | `example.side_by_side(text => text)` |
| One case, for a regression test | `judge(case, :clean(items))`, and `case.accepted()` for the right answers |

A verdict prints as `Correct`, as `Cautious conflict`, or with each damage, as in
`Silent damage: B2 is missing; B1 was removed, but is back`. An answer prints as it does in an
example. If a result is garbled, `side_by_side` also draws spaces as ·, CRs as ␍ and newlines as ↵.

You can also write a case yourself. The example above is
`Case { size: 3, ours: :delete(0), theirs: :move(0, 3) }`, where item 0 is A, place n is just before
item n, and the last place is the end. `:swap(0)` swaps A and B. Where order doesn't matter, the
base skips any id that's inserted, and places count its items. So with a size of 2, `:insert(1, 1)`
puts B between A and C, and the other side's `:delete(2)` deletes C.

`:insert_version(1, 1, 2)` inserts B2, where `:insert(1, 1)` inserts B1. It takes any version but 1,
and can't be one of two edits. So with a size of 1, those two sides make A1 B2 against A1 B1.

Write two edits as `:two(:change(0, 2), :delete(4))`, which "changes A1 to A2, and deletes E". Both
name their places by the base, so their order only matters for a block: with a size of 1,
`:two(:insert(2, 1), :insert(1, 1))` makes A C B. The ids of new items can then be up to three more
than the size. A side or a pairing that the rules above don't allow panics. `case.ours.parts()`
gives a side's edits one by one, and `case.ours.new_version()` the version of what it inserts.

## What's proved

These are proved for bases of any size, for the sides and pairings that "What's tried" allows, and
for calls that return. An item is *wanted* if both sides kept it or either added it, and each
version counts as an item of its own. A result is *garbled* if it can't be read as a list of items.

**The judge** (proved.stet and laws/). These are about the items that were read from a result.

- The base, ours and theirs have just the edits that the merge is judged on.
- A clean merge is called correct exactly when it's right: the edits don't contradict each other,
  and it has each wanted item once and nothing else. If the document has an order, also:
  - Any two of a side's items are in that side's order, unless only the other side moved one of them
    or swapped the two.
  - Items that are put at different places are in the order of those places.
  - Nothing is inside a block, unless both sides insert one of the block's items.
- A clean merge isn't called correct unless every edit of both sides is in it. For an insertion, a
  move or a swap, that includes its place, if the document has an order. If one of two swapped items
  is deleted, just the deleting side's document is called correct, and a conflict is cautious.
- When each side just inserts an item, and they're different items at one place, both orders are
  called correct. With two edits, the rule for a right merge above says which orders are.
- If any edit of ours contradicts any of theirs, or the sides give one block opposite orders where
  order matters, any answer but a conflict is called a missed conflict, and nothing else is.
- If the two sides' documents have different versions of one item, and the base has neither, any
  answer but a conflict is called a missed conflict.
- A conflict is never called damage. It's called cautious exactly when the edits don't contradict
  each other, and a clean merge never is.
- In a merge that's called correct, no item is gone that nobody deleted, nothing that was deleted or
  overwritten is back, and no item appears twice. Items that nobody touched are unchanged, and those
  of the base that nobody moved or swapped are in their old order, if the document has an order.
- A perfect grade is possible. Each case has a right answer, and two cases with the same three
  documents have the same right answers. `case.accepted()` lists just the right clean merges, or one
  order of them if order doesn't matter.

**The columns** (laws/harms.stet). Damage is always in at least one. If the edits don't contradict
each other, a garbled result is just Corrupted, and any other clean result is:

- Resurrected exactly when it has an item of the base that a side deleted or overwrote.
- Corrupted exactly when it repeats a wanted item, or has one that's in none of the three documents.
- Lost exactly when a wanted item is missing, a moved item is still in its old place, or two swapped
  items are both wanted and still in their old order. A move isn't lost if all that it passes was
  deleted.
- Misordered only if its order disagrees with every right merge. If order is all that's wrong, and
  no move or swap is lost, it's just Misordered.
- Misordered whenever two wanted items of the base that nobody moved or swapped have changed places,
  if the document has an order.

A repeated item is only in its old place, or out of order, if all of its copies are.

**The run** (src/grading.stet, src/reports.stet and src/sampling.stet). These are proved of the code
behind `grade`, for documents that are text or numbers. Other types run the same code. The first two
suppose that your functions have no effects, so they aren't proved for a merge that runs a program.

- The merge is judged on what it returned, for three documents that read back as the case's.
- It's only called damaged if each document in `case.accepted()` reads back too. Reading back is
  checked on every call, and that check is proved to miss no difference in ids, versions or repeats,
  or in order if that matters.
- Each count in the report, whether in total, by combination or by distance, is the number of cases
  that were tried and belong there. So each tried case that's damaged is counted. Which row and
  distance a case belongs to is only tested.
- Each kind of problem that a row counts has an example, which is one of that row's cases with that
  problem.
- `cases_left_out` is the number of scripted cases that weren't tried, and it's 0 without a limit.
  The line that prints it is only tested.
- The sample that a limit chooses has a case exactly when it has the same case the other way round.
  That the run then tries both is only tested.

## What's only tested

- That just the cases under "What's tried" are scripted, both ways round (on bases of up to 8
  items, or 5 with any two edits), and which cases are refused.
- That an item inside a block counts as Misordered when the result has other damage too.
- That a run finishes, without `Unreadable`, when the builder and the reader are sound.
- That each example is the smallest.
- With a limit, how many cases each row gets, how they're spread, that a row with contradictions
  tries one, that each is one of the full run's, that two runs try the same ones, and that your
  functions aren't called for the rest.
- Finding markers in text, and `grade_text`'s comparison of a result with what the builder writes.
- Printing the tables, examples and verdicts.

Your reader is trusted on documents that the builder didn't make, and on wrong ones. If it skips a
repeated item, that damage is hidden. If it can't read a merge's own formatting, the merge is
blamed.
