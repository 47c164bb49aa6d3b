# mergeintent

This package tests a three-way merge function, which combines two people's edits to one original.
The worst mistakes of such a merge look like success: it reports no conflict, but someone's work is
lost, or something that was deleted is back.

The package builds a small *base* document out of recognizable *items*, and edits two copies of it,
*ours* and *theirs*, in ways whose right combination it knows. Each such trio is a *case*. It runs
your merge on many cases and counts the outcomes, keeping silent damage apart from conflicts that
were only cautious.

## Grading a merge

Add this folder to your Stet program with `stet add DIR tools/mergeintent`. Then give `grade_text` a
function that builds a document from items, and a merge that returns none for a conflict. This
program grades Stet's own line merge on 193,884 cases, which takes about a second once it's built.

```stet
import diff
import tools/mergeintent { Item, grade_text }

fn lines(items: [Item]) -> Text { items.map(item => "{item.marker()}\n").join("") }

fn merge_lines(base: Str, ours: Str, theirs: Str) -> Text? {
  diff.merge(base, ours, theirs).text().map(merged => merged.utf8_lossy())
}

fn main() -> u8 {
  report = grade_text(lines, merge_lines)
  Console.print("{report}")
  if report.total.damaged == 0 { 0 } else { 1 }
}
```

It finds damage, so it exits with 1. This is part of what it prints:

```text
Edits                   Cases  Correct  Cautious  Damaged  Lost  Resurrected  Missed conflict  Misordered  Corrupted
insert + insert          1425      855        90      480     .            .              480           .          .
delete + move            1848      700       868      280     .           56              224           .          .
change + change           888      664       224        .     .            .                .           .          .
two edits + two edits  149189    79095     69618      476     .            .              476           .          .
Total                  193884   100668     91284     1932     .           56             1876           .          .

Silent damage: delete + move, same item
  base    A1 B1 C1
  ours    B1 C1     (deletes A)
  theirs  B1 C1 A1  (moves A to the end)
  merged  B1 C1 A1
  wanted  a conflict
  - contradictory edits were merged without a conflict
```

Your builder has to write each item's `marker()`, such as `itemB1`, once and in order, with any
other text around it. An item's `name()`, such as `itemB`, stays the same when it changes, so it
suits a key. demo/main.stet also grades records of several lines.

## Reading a report

Each row of the table is a combination of edits, whichever side made which, and a dot means zero. A
side inserts, deletes, changes or moves an item, or makes "two edits". A second table has the same
counts by the distance between the sides' edits. Then each row's problems are shown by their
smallest examples, in which B1 is item B as the base has it, and B2 or B0 is a changed B.

| Column | What it counts |
|-|-|
| Correct | The merge was clean and had every edit, or it gave a conflict over contradictory edits. |
| Cautious | It gave a conflict over edits that could have been combined. |
| Damaged | It was clean but wrong. Such a case also counts in one or more of the columns below. |
| Lost | An item, a change, a move or a swap of two neighbors is missing. |
| Resurrected | Something that was deleted or overwritten is back. |
| Missed conflict | The edits were contradictory, whatever the result was. |
| Misordered | Items are out of order. |
| Corrupted | An item is repeated or made up, or the result is *garbled* and can't be read as items. |

Two edits are *contradictory* if one deletes an item that the other changes or moves, or if they
give one item different contents or different places. That includes an item that both insert.

| To get | Use |
|-|-|
| The tables | `report.table()`, `report.distance_table()`, `row.distance_table()` |
| One combination | `report.row(:delete, :move)`, `report.row(:insert, :two_edits)`, `report.rows` |
| The counts | `report.total`, `row.tally` or either's `by_distance`, and then `correct`, `cautious`, `damaged` or `cases_with(:lost_work)` |
| The examples | `row.examples`, each with its `case`, its `verdict` and the `base`, `ours`, `theirs` and `merged` documents |
| An example's real text | `example.side_by_side(text => text)`, which for a garbled result draws spaces as ·, CRs as ␍ and newlines as ↵ |

## Grading a document that isn't text

`grade` takes your own type of document, and a reader that lists its items, or returns none if it's
malformed. An `Item` is just an `id` and a `version`. This program grades a poor merge of maps,
whose entries have no order.

```stet
import tools/mergeintent { Item, Options, grade }

type Settings = Map<Size, Size>

fn build(items: [Item]) -> Settings { Map.of(items, item => (item.id, item.version)) }
fn list_items(map: Settings) -> List<Item>? { map.map((id, version) => Item { id, version }) }

fn overlay(_base: Settings, ours: Settings, theirs: Settings) -> Settings? {
  var merged = copy ours
  for id, version in theirs { merged[id] = version }
  merged
}

fn main() {
  options = Options { is_ordered: false, max_cases_per_row: 100 }
  Console.print(grade(build, list_items, overlay, options).table())
}
```

It also sets a *limit* on the cases in each row, which helps if your merge is slow. If a limit
leaves any case out, the table ends by saying so:

```text
Tried 1372 of 173362 cases
```

| Option | Default | What it sets |
|-|-|-|
| `is_ordered` | true | Whether the order of items matters |
| `min_items`, `max_items` | 0, 8 | The smallest and the largest *size* of base, counted in items |
| `max_items_for_two_edits` | 5 | The largest size at which a side makes any two edits, or none for one edit a side |
| `max_cases_per_row` | none | The limit, which has to be at least 10 |

`grade_text` takes the same options. A limit below 10 panics, as does a `min_items` above
`max_items`.

## Damage that goes unseen

A perfect grade doesn't rule these out:

- **Damage in cases that aren't tried.** No side makes three or more edits, and no document is
  nested. Some pairings are left out where a side swaps two neighbors or replaces an item, and so
  are most sides with two edits on larger bases. [The finer rules](#the-finer-rules) say which.
- **Rare damage, if you set a limit.** Do a full run too from time to time.
- **Damage that your reader hides.** It's trusted on documents that the builder didn't make, and on
  wrong ones. If it skips a repeated item, that damage is hidden. If it can't read a merge's own
  formatting, the merge is blamed.
- **Broken text, if you read it with just `find_items`.** That sees only the markers, so have your
  reader return none for leftovers such as `<<<<<<<` lines.

## What's proved

Each promise links to the law that proves it, and proved.stet says how to read one. They hold for
bases of any size, for the pairings that the finer rules allow, and for calls that return.

These are about how the items that were read from a result are judged:

- The base, ours and theirs have just the edits that the merge is judged on
  ([the_documents_show_the_edits](laws/documents.stet)).
- A clean merge is called correct exactly when it's [a right merge](#a-right-merge)
  ([just_the_right_merges_are_correct](laws/right_merges.stet)).
- It isn't called correct unless every edit of both sides is in it, and in its place if the document
  has an order ([every_edit_survives](proved.stet)). A swap needn't show if one of its two items is
  deleted. Then just the deleting side's document is correct, and a conflict is cautious
  ([a_deletion_settles_a_swap](proved.stet)).
- If it's called correct, no item is gone that nobody deleted, nothing that was deleted or
  overwritten is back, and no item appears twice ([a_pass_hides_no_harm](proved.stet)). Items that
  nobody touched are unchanged, and those of the base that nobody moved or swapped are in their old
  order, if the document has an order ([the_rest_is_left_alone](proved.stet)).
- When the sides just insert two different items at one place, both orders are called correct
  ([either_order_is_accepted](proved.stet)).
- If the edits are contradictory, any answer but a conflict is called a missed conflict
  ([contradictions_are_reported](proved.stet)). So it is whenever the sides have different versions
  of one item, and the base has neither ([rival_versions_are_reported](proved.stet)).
- A conflict is never called damage. An answer is called cautious exactly when it's a conflict over
  edits that aren't contradictory ([caution_is_never_confused_with_damage](proved.stet)).
- Damage is always in at least one column, and only contradictory edits give a missed conflict
  ([damage_always_has_a_column](laws/harms.stet)). The other columns count
  [what they should](#what-each-column-counts).
- A perfect grade is possible. Each case has a right answer
  ([each_case_has_a_right_answer](laws/fairness.stet)), and two cases with the same three documents
  have the same right answers, with an order ([the_documents_settle_the_case](laws/fairness.stet),
  [the_same_sides_have_the_same_answers](laws/fairness.stet)) or without
  ([the_items_settle_what_is_correct](laws/fairness.stet)).
- `case.accepted()` lists just the right clean merges, or one order of them if order doesn't matter
  ([what_is_accepted_is_correct](laws/fairness.stet),
  [what_is_correct_is_accepted](laws/fairness.stet)).

These are about a run of `grade`, on documents that are text or numbers. Other types run the same
code. The first two suppose that your functions have no effects, so they aren't proved for a merge
that runs a program.

- The merge is judged on what it returned, for three documents that read back as the case's
  ([try_case](src/grading.stet)).
- It's only called damaged if each document in `case.accepted()` reads back too
  ([try_case](src/grading.stet)). Reading back is checked on every call, and that check misses no
  difference in ids, versions or repeats, or in order if that matters
  ([are_same](src/grading.stet)).
- Each count in the report is the number of cases that were tried and belong there.
  `report.cases_left_out` is the number that weren't tried, which is 0 without a limit
  ([grade](src/grading.stet), with its last two `prove` lines).
- Each kind of problem that a row counts has an example, which is one of that row's cases with that
  problem ([Report](src/reports.stet)).
- The sample that a limit chooses has a case exactly when it has the same case with the sides
  exchanged ([a_case_goes_with_its_mirror_image](src/sampling.stet)).

## What's only tested

- A run tries just the cases that the finer rules give, both ways round, and refuses those that they
  rule out. That's tested on bases of up to 8 items, or 5 with any two edits.
- Each case counts under the right row and distance, and each example is the smallest.
- An item inside [a block](#a-right-merge) counts as Misordered when the result has other damage
  too.
- A run finishes without `Unreadable` when the builder and the reader are sound.
- A run with a limit tries its sample both ways round, and does all that
  [the rules for a limit](#a-limit-on-each-row) say.
- Markers are found in text, and `grade_text` compares a result with what the builder writes.
- The tables, examples, verdicts and the "Tried" line print as they should.

## Writing a case by hand

`judge` gives the verdict on one answer to one case, which suits a regression test. The answer is
`:clean(items)`, `:conflict` or `:garbled`, and `case.accepted()` lists the right clean ones.

```stet
import tools/mergeintent { Case, judge }

fn main() {
  case = Case { size: 2, ours: :delete(0), theirs: :change(1, 2) }
  Console.print("{judge(case, :clean(case.our_items()))}")
  Console.print("{judge(case, :conflict)}")
}
```

```text
Silent damage: B2 is missing; B1 was removed, but is back
Cautious conflict
```

Item 0 is A, place n is just before item n, and the last place is the end. A side or a pairing that
the finer rules don't allow panics. These sides edit a base of A1 B1 C1:

| Side | What it makes |
|-|-|
| `:keep` | A1 B1 C1 |
| `:insert(3, 1)` | A1 D1 B1 C1 |
| `:insert_version(3, 1, 2)` | A1 D2 B1 C1 |
| `:delete(1)` | A1 C1 |
| `:change(1, 2)` | A1 B2 C1 |
| `:move(0, 3)` | B1 C1 A1 |
| `:swap(0)` | B1 A1 C1 |
| `:two(:change(0, 2), :delete(2))` | A2 B1 |
| `:two(:insert(4, 1), :insert(3, 1))` | A1 E1 D1 B1 C1 |

`:insert_version` takes any version but 1, and can't be one of two edits. Two edits both name their
places by the base, so their order only matters if they insert at one place. A new item's id can be
up to one more than the size, or three more if either side makes two edits. `case.ours.parts()`
gives a side's edits one by one, and `case.ours.new_version()` gives the version that it inserts.

With `is_ordered: false`, the base skips any id that's inserted, and places count its items. So at a
size of 2, `:insert(1, 1)` puts B between A and C, and the other side's `:delete(2)` deletes C. For
such a base, pass `case.numbering()` to an edit's `fits`, `applied` and `description`.

## The finer rules

### Your functions

Each document is read back before the merge sees it, and so are the right answers before it's
called damaged. If one doesn't give the items that it was built from, the call fails with
`Unreadable`, and the merge isn't blamed. A failure or a panic in one of your functions ends the run
too, and is passed on to you.

With `grade_text`, a clean result has to be just what the builder would write for its items, so a
lost comma is Corrupted. The builder therefore mustn't fail on a repeated or unknown item, and one
that sorts demands a sorted result, even with `is_ordered: false`. If your merge reformats its text,
use `grade` with a reader such as `text => some(find_items(text))`.

### Which cases are tried

Nothing is random, and every case is tried both ways round. Each side inserts, deletes, changes or
moves one item, or swaps two neighbors, or one side does nothing. Every such pair is tried at each
size, apart from some with swaps.

A change is tried with a higher version and a lower one. When both sides change one item, B2 is also
tried against B3, and B0 against B2. A new item has version 1, but when both sides just insert the
same item, version 1 is also tried against version 2.

A side may also make any two insertions, deletions or changes of different items, or a move or a
swap and a change of any item. Each such side meets every side of no, one or two edits. New items
and versions are tried both shared and not, and new ids in every order, but lower versions and two
versions of one new item aren't. Above `max_items_for_two_edits`, a base of at least two items gets
just one such side. It changes the first item and the last to version 2, and meets every side of no
or one edit by the same rules.

If the document has an order, new items have the greatest ids. If it has none, nothing is moved or
swapped, and each insertion is also tried with an id that sorts just where it's put, so that A C
becomes A B C. When the sides put different items at one place, each gets a turn at the lesser id.
One item that they put at two places has no such id, and isn't tried again.

By default there are 16,659 cases with one edit a side, or 6,795 with no order. Sizes of up to 16
make 330,000, and up to 32 make 8 million. Two edits bring the default to 193,884, or 173,362 with
no order, and to 1.8 million if they're made at every size up to 8.

### Swaps and replacements

A *swap* exchanges two neighbors. It counts as a move, and any other move passes at least two items.
The documents don't show which of the two moved, so a swap is only paired with these:

- No edit, the same swap, or a change of any item.
- Any other edit that neither deletes nor moves one of the two, nor puts an item just before,
  between or just after them. Two different swaps need an item between them.
- A deletion of one of the two, if each side makes just that edit. The survivor is taken to be the
  one that moved, so the edits aren't contradictory.

A *replacement* is an insertion just before or after an item that its own side deletes. The
documents don't show which, so it stands at both places, also when it meets a swap. If order
matters, it's only paired with a side that puts nothing at either place, replaces the same item, or
makes just one insertion. Another replacement of that item, or an insertion beside it, is at the
same place as this one.

### A right merge

A side's two new items at one place are a *block*. If any edit of ours contradicts any of theirs, or
the sides give one block opposite orders where order matters, the case is contradictory, and only a
conflict is right.

Otherwise an item is *wanted* if both sides kept it or either added it, where each version counts as
an item of its own. A right merge has each wanted item once and nothing else. So an edit that both
sides make is applied once, and an item that one side moves keeps the other's change. If the
document has an order, these hold too, and any order that meets them is right:

- Any two of a side's items are in that side's order, unless only the other side moved one of them
  or swapped the two.
- Items that are put at different places are in the order of those places, even if all that was
  between them is deleted.
- Nothing is inside a block, unless both sides insert one of the block's items. An item that's
  inside one is out of order.

### What each column counts

If the edits aren't contradictory, a garbled result is just Corrupted
([damage_always_has_a_column](laws/harms.stet)). Any other clean result is counted as follows, where
a repeated item is only in its old place, or out of order, if all of its copies are.

- It's Resurrected exactly when it has an item of the base that a side deleted or overwrote. It's
  Corrupted exactly when it repeats a wanted item, or has one that's in none of the three documents.
  It's Lost exactly when a wanted item is missing, a moved item is still in its old place, or two
  swapped items are both wanted and still in their old order. A move isn't lost if all that it
  passes was deleted ([each_harm_has_its_column](laws/harms.stet)).
- It's Misordered only if its order disagrees with every right merge. If order is all that's wrong,
  and no move or swap is lost, it's just Misordered ([disorder_has_its_column](laws/harms.stet)).
- If the document has an order, it's Misordered whenever two wanted items of the base that nobody
  moved or swapped have changed places ([other_damage_hides_no_disorder](laws/harms.stet)).

### Distances

A distance is the number of the base's items between the nearest two edits, one from each side. A
move is measured from the closer of its ends, and a swap from the nearer of its items. Distances
refer to the order in which items were given to the builder, even if it sorts them or order doesn't
matter.

### A limit on each row

A row with no more cases than the limit is tried whole. A larger one gets as many as the limit, or
one fewer, spread so that each size gets about its share. A row that has contradictory cases tries
at least one, though not one of each kind. They're all cases of the full run, and the options alone
decide which, so two runs can be compared.

Your functions aren't called for a case that's left out, and all counts and examples are of the
cases that were tried. The rest still have to be counted, which takes a few seconds for 10 million.
