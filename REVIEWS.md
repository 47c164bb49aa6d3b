# Reviews

## 2027-01-09, at 61d9565

**No bug found.**

### What I tried

- The script, for 13 sets of options, with and without an order, against a separate merge by keys.
  No case is repeated, each has its mirror image with the same distance and right answers, and the
  wanted items agree. On ordered bases of up to 6 items, a separate list of sides matches too.
- 247 runs with a limit on each row, from 10 to 1,000 and just around rows' own sizes. Each row had
  the right number of cases, all from the full run and both ways round, and the "Tried" line was
  true. No size of base was off its share by as much as 3 cases. A limit of 2^56 left nothing out.
- From a separate program: the line merge on lines, JSON lists, a header with a count, markers with
  nothing between them, and text with a BOM, CRs, Japanese and words like markers. Also ids past Z,
  a builder that adds a false marker (`Unreadable`), a merge that fails part way, right and broken
  merges of maps, the README's tables and hand-written cases, and `judge` on 2,000 items (0.7 s).

### For the owner to decide

README.md or NOTES.md names each of these gaps, so I don't count them as bugs.

1. **A low limit can miss damage that isn't rare.** Nothing makes a row's sample include a
   contradictory case. With a limit of 10 and the other defaults, five rows that have such cases try
   none, "delete + change" among them. Two merges of maps (`is_ordered: false`) got no damage at all:
   - One in which a deletion always beats a change, with `max_items_for_two_edits: none` and a
     limit of 10 or 11. The full run has 144 missed conflicts.
   - One in which ours always wins when both sides change an item, with `max_items: 32` and a limit
     of 10 to 12. The full run has 9,922.

   Both were caught at each limit that I tried from 15 to 100. Should each row try at least one
   contradictory case, or should README.md advise a limit such as 100?
2. **A bare `find_items` reader passes leftover conflict markers.** On an empty base, a merge that
   returned `<<<<<<<`, `itemA1`, `=======`, `itemB1`, `>>>>>>>` as clean lines was called Correct.
   README.md warns of this, just after it offers that reader. Should the package supply a safer one?
3. **A limit doesn't make large bases quick.** With `min_items` and `max_items` of 100 and a limit
   of 10, trying 140 cases took 21 s, since 104 million were counted. Up to 32 items it took 2 s.
4. **A size of base with a share of just over two cases can get none.** NOTES.md only warns of
   shares below two. With a limit of 12, "insert + insert" has none on 6 items, whose share is 2.06.
   The largest such share that I saw was 2.34.

## 2027-01-09, second review, at a89276a

**One bug found.**

### Bug: a merge that loses work when both sides add one key gets a perfect grade

**Input.** Take README.md's `build` and `list_items` for maps, with `Options { is_ordered: false }`,
and a right merge by keys (`merge_by_key` in tests/maps.tests is one). Give it one fault: a key that
isn't in the base gets our value if we have one, whatever theirs is. With base `{}`, ours `{0: 1}`
and theirs `{0: 2}`, it now returns `{0: 1}` as a clean merge, and their value is lost. That's two
people adding the same setting or dependency with different values.

**Right answer.** At least one Missed conflict under "insert + insert". SPEC.md and rule 3 of
NOTES.md say that contradictory edits that are merged without a conflict are always reported.
README.md calls two edits contradictory "if they give one item different contents". It says that
every pair of single edits is tried, apart from some with swaps, and it doesn't list this among the
things that aren't scripted.

**What it did.** 172,528 of 172,528 cases are Correct, just as for the right merge. `grade_text`
says the same on lines such as `itemA = itemA1`, sorted or not. With `max_items: 12` and
`max_items_for_two_edits: 8`, all 1,157,563 are Correct.

No tried case got a wrong verdict. The merge was never given one new key with two values, and in the
default ordered run, every new item has version 1 too. Nor can a user write the case by hand:
`:insert` has no version, and `:two(:insert(0, 0), :change(0, 2))` is refused.

### What I tried

All from a separate program. Nothing else was wrong.

- The whole default run, with and without an order, on a merge that goes wrong in many ways, against
  a model that works out the edits from the three documents alone. Each row's cases by distance
  agree, as do its Cautious, Resurrected, Missed conflict and Corrupted counts. The examples of
  those, and of a missing item, are on the smallest base. Every example has its case's documents,
  and gets its verdict again from `judge`.
- `git merge-file` as the merge, with a limit of 100 (4 s), and comparing two reports with `==`.
- `side_by_side` on CRLF, lone CRs, tabs, wide and control characters, a lost last newline, no-break
  spaces, and markers with huge ids or versions. Also a report for just the empty base.
- Two edits on bases of up to 8 items in full (14 s), with a limit of a million (13 s, 65 MB), and
  on up to 12 items with a limit of 100 (6 s).
- Merges with one planted fault, to see which of them get no damage.

### For the owner to decide

README.md names both of these limits, so I don't count them as bugs. Gaps 1 to 4 still stand.

5. **Pairings that are left out as unclear can hide plain damage.** The order is unclear in them,
   but which items survive isn't. A merge with either fault below, and no other, got no damage in
   192,652 cases. Should such pairings be tried, and judged just on their items?
   - A swap undoes the other side's deletion: base A B, ours B A and theirs B give B A.
   - A replacement swallows a new item beside it: base A, ours B and theirs A C give B.
6. **By default, a side's two changes are never over 3 items apart.** A merge that drops the
   second of two changes when 4 or more items are between them, as one that mishandles a second hunk
   might, got no damage. With `max_items_for_two_edits: 8` it has 10 Lost cases. Should the default
   run have a few such sides on larger bases?
