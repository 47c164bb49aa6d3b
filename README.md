# mergeintent

Grades a three-way merge function for lost work, resurrected content and unnecessary conflicts. It
makes pairs of edits whose intended combination is known, runs your merge on each, and returns a
table by combination of edits, with the smallest example of each problem.

## Grading a merge of text

Add this folder to your Stet program with `stet add DIR tools/mergeintent`. Then give it a way to
build a document from items, and a merge that returns none for a conflict.

```stet
import diff
import tools/mergeintent { Item, grade_text }

fn lines(items: [Item]) -> Text { items.map(item => "{item.marker()}\n").join("") }

fn merge_lines(base: Str, ours: Str, theirs: Str) -> Text? {
  diff.merge(base, ours, theirs).text().map(merged => merged.utf8_lossy())
}

fn main() -> u8 {
  report = grade_text(lines, merge_lines)
  Console.print("{report}")
  if report.total.damaged == 0 { 0 } else { 1 }
}
```

This is part of what it prints. B1 is item B as the base has it, and B2 or B0 is a changed B.

```text
Edits            Cases  Correct  Cautious  Damaged  Lost  Resurrected  Missed conflict  Misordered  Corrupted
insert + insert    855      765        90        .     .            .                .           .          .
delete + move     1736      700       812      224     .            .              224           .          .
change + change    888      664       224        .     .            .                .           .          .
Total            15977     8255      7148      574     .            .              574           .          .

Silent damage: delete + move, same item
  base    A1 B1 C1
  ours    B1 C1     (deletes A)
  theirs  B1 C1 A1  (moves A to the end)
  merged  B1 C1 A1
  wanted  a conflict
  - contradictory edits were merged without a conflict
```

The builder writes each item's `marker()`, such as `itemB1`, once and in order, with any other text
around it. `name()`, such as `itemB`, stays the same when the item changes, so it suits a key. A
clean result has to be just what the builder would write for its items, so a lost comma counts as
damage. To check that, the builder is given whatever items the result has, so it mustn't fail on a
repeated or unknown one. A builder that sorts its items demands a sorted result, even with
`is_ordered: false`, and any other order is Corrupted. demo/main.stet also grades records of several
lines.

## Grading any other document

`grade` takes your own type of document, and a function that lists its items, or returns none if
it's malformed. An `Item` is just an `id` and a `version`. This grades a merge of maps:

```stet
import tools/mergeintent { Item, Options, grade }

type Settings = Map<Size, Size>

fn build(items: [Item]) -> Settings { Map.of(items, item => (item.id, item.version)) }
fn list_items(map: Settings) -> List<Item>? { map.map((id, version) => Item { id, version }) }

fn overlay(_base: Settings, ours: Settings, theirs: Settings) -> Settings? {
  var merged = copy ours
  for id, version in theirs { merged[id] = version }
  merged
}

fn main() {
  report = grade(build, list_items, overlay, Options { is_ordered: false })
  Console.print(report.table())
}
```

For text that the merge reformats, read it with `text => some(find_items(text))`. That sees
only the markers, so have it return none for broken text, such as leftover `<<<<<<<` lines.

Each document is read back before the merge sees it. Before a merge is called damaged, the right
answers are built and read back too. If a document doesn't give the items that it was built from,
the call fails with `Unreadable`, and the merge isn't blamed. A failure or a panic in one of your
functions ends the run too, and is passed on to you.

## What's tried

Each side inserts, deletes, changes or moves one item, or swaps two neighbors, or one side does
nothing. Every such pair is tried, apart from some with swaps, and both ways round, on bases of
`min_items` to `max_items` items. The default of 0 to 8 makes 15,977 merges, which takes the example
above a tenth of a second. A limit of 16 makes 330,000, and 32 makes 8 million. Nothing is random.

Other edits of several items at once, and nested documents, aren't scripted.

A swap counts as a move, and any other move passes at least two items. The documents don't show
which of two neighbors moved, so a swap is only tried where that makes no difference. That's against
no edit, the same swap, a change of any item, and any other edit that neither deletes nor moves one
of the two, nor puts an item just before, between or just after them. Two different swaps need an
item between them. No other pairing is tried, and one that you write as a `Case` panics.

Each change is tried with a higher version and with a lower one, so B1 becomes B2 or B0. When both
sides change one item, they're also tried with different versions: B2 against B3, and B0 against B2.

If the document has an order, a new item always has the greatest id. With `is_ordered: false`,
nothing is moved or swapped, and each insertion is also tried with an id that sorts just where it's
put, so that A C becomes A B C. When both sides put different items at one place, each gets a turn
at the lesser. One item that they put at two places has no such id, and isn't tried again.

## Reading a report

| Column | What it counts |
|-|-|
| Correct | A clean merge with both edits, or a conflict over contradictory edits |
| Cautious | A conflict over edits that could have been combined |
| Damaged | A clean merge that's wrong. It also counts in one or more of the columns below |
| Lost | An item, a change, a move or a swap is missing |
| Resurrected | Something that was deleted or overwritten is back |
| Missed conflict | The edits were contradictory, whatever the result was |
| Misordered | Items are out of order |
| Corrupted | An item is repeated or made up, or the result is malformed |

Two edits are contradictory if one deletes an item that the other changes or moves, or if they give
one item different contents or different places.

A distance is the number of the base's items between two edits. A move is measured from the closer
of its ends, and a swap from the nearer of its items. Distances refer to the order in which items
were given to the builder, even if it sorts them or order doesn't matter.

| To get | Use |
|-|-|
| The tables | `report.table()`, `report.distance_table()`, `row.distance_table()` |
| One combination | `report.row(:delete, :move)`, or loop over `report.rows` |
| The counts | `report.total`, `row.tally` or either's `by_distance`, and then `correct`, `cautious`, `damaged` or `cases_with(:lost_work)` |
| The examples | `row.examples`, each with its `case`, its `verdict` and the `base`, `ours`, `theirs` and `merged` documents |
| An example's real text | `example.side_by_side(text => text)` |
| One case, for a regression test | `judge(case, :clean(items))`, and `case.accepted()` for the right answers |

A verdict prints as `Correct`, as `Cautious conflict`, or with each damage, as in
`Silent damage: B2 is missing; B1 was removed, but is back`. An answer prints as it does in an
example. If a result is garbled, `side_by_side` also draws spaces as ·, CRs as ␍ and newlines as ↵.

You can also write a case yourself. The example above is
`Case { size: 3, ours: :delete(0), theirs: :move(0, 3) }`, where item 0 is A, place n is just before
item n, and the last place is the end. `:swap(0)` swaps A and B. Where order doesn't matter, the
base skips any id that's inserted, and places count its items. So with a size of 2, `:insert(1, 1)`
puts B between A and C, and the other side's `:delete(2)` deletes C.

## What's proved

These are proved for bases of any size, and for calls that return.

**The judge** (proved.stet and laws/). These are about the items that were read from a result.

- The base, ours and theirs have just the edits that the merge is judged on.
- A clean merge is called correct exactly when it's right: the edits don't contradict each other, it
  has once each item that both sides kept or either added, and it has nothing else. If the document
  has an order, it also keeps each side's, apart from an item that only the other side moved, and
  the order between two that only the other side swapped.
- A clean merge isn't called correct unless each edit survived, when the two sides touched different
  items. For an insertion, a move or a swap, that includes its place, if the document has an order.
- When the two sides insert different items at one place, both orders are called correct.
- Contradictory edits that are merged without a conflict are always called a missed conflict, and
  nothing else is.
- A conflict is never called damage. It's called cautious exactly when the edits don't contradict
  each other, and a clean merge never is.
- In a merge that's called correct, no item is gone that nobody deleted, nothing that was deleted or
  overwritten is back, and no item appears twice. Items that nobody touched are unchanged, and those
  of the base that nobody moved are in their old order, if the document has an order.
- A perfect grade is possible. Each case has a right answer, and two cases with the same three
  documents have the same right answers. `case.accepted()` lists just the right clean merges, or one
  order of them if order doesn't matter.

**The columns** (laws/harms.stet). Damage is always in at least one. If the edits don't contradict
each other, a garbled result is just Corrupted, and any other clean result is:

- Resurrected exactly when it has an item of the base that a side deleted or overwrote.
- Corrupted exactly when it repeats a wanted item, or has one that's in none of the three documents.
- Lost exactly when a wanted item is missing, a moved item is still in its old place, or two swapped
  items are still in their old order.
- Misordered only if each right merge has two of its items the other way round. If order is all
  that's wrong, and no move or swap is lost, it's just Misordered.
- Misordered whenever two wanted items of the base that nobody moved have changed places, if the
  document has an order.

A repeated item is only in its old place, or out of order, if all of its copies are.

**The run** (src/grading.stet and src/reports.stet). These are proved of the code behind `grade`,
with text and numbers as the documents. Those about your functions suppose that they have no effects.

- The merge is judged on what it returned, for three documents that read back as the case's.
- It's only called damaged if each document in `case.accepted()` reads back too. Reading back is
  checked on every call, and that check is proved to miss no difference in ids, versions or repeats,
  or in order if that matters.
- Each count in the report, whether in total, by combination or by distance, is the number of cases
  that were tried and belong there. So no damaged verdict is left out.
- Each kind of problem that a row counts has an example, which is one of that row's cases with that
  problem.

## What's only tested

- That just the cases under "What's tried" are scripted, both ways round (on bases of up to 8
  items), and the distance between two edits.
- That a run finishes, without `Unreadable`, when the builder and the reader are sound.
- That each example is the smallest.
- Finding markers in text, and `grade_text`'s comparison of a result with what the builder writes.
- Printing the tables, examples and verdicts.

Your reader is trusted on documents that the builder didn't make, and on wrong ones. If it skips a
repeated item, that damage is hidden. If it can't read a merge's own formatting, the merge is
blamed.
