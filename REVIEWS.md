# Reviews

## 2027-01-09, at 61d9565

**No bug found.**

### What I tried

- The script, for 13 sets of options, with and without an order, against a separate merge by keys.
  No case is repeated, each has its mirror image with the same distance and right answers, and the
  wanted items agree. On ordered bases of up to 6 items, a separate list of sides matches too.
- 247 runs with a limit on each row, from 10 to 1,000 and just around rows' own sizes. Each row had
  the right number of cases, all from the full run and both ways round, and the "Tried" line was
  true. No size of base was off its share by as much as 3 cases. A limit of 2^56 left nothing out.
- From a separate program: the line merge on lines, JSON lists, a header with a count, markers with
  nothing between them, and text with a BOM, CRs, Japanese and words like markers. Also ids past Z,
  a builder that adds a false marker (`Unreadable`), a merge that fails part way, right and broken
  merges of maps, the README's tables and hand-written cases, and `judge` on 2,000 items (0.7 s).

### For the owner to decide

README.md or NOTES.md names each of these gaps, so I don't count them as bugs.

1. **A low limit can miss damage that isn't rare.** Nothing makes a row's sample include a
   contradictory case. With a limit of 10 and the other defaults, five rows that have such cases try
   none, "delete + change" among them. Two merges of maps (`is_ordered: false`) got no damage at all:
   - One in which a deletion always beats a change, with `max_items_for_two_edits: none` and a
     limit of 10 or 11. The full run has 144 missed conflicts.
   - One in which ours always wins when both sides change an item, with `max_items: 32` and a limit
     of 10 to 12. The full run has 9,922.

   Both were caught at each limit that I tried from 15 to 100. Should each row try at least one
   contradictory case, or should README.md advise a limit such as 100?
2. **A bare `find_items` reader passes leftover conflict markers.** On an empty base, a merge that
   returned `<<<<<<<`, `itemA1`, `=======`, `itemB1`, `>>>>>>>` as clean lines was called Correct.
   README.md warns of this, just after it offers that reader. Should the package supply a safer one?
3. **A limit doesn't make large bases quick.** With `min_items` and `max_items` of 100 and a limit
   of 10, trying 140 cases took 21 s, since 104 million were counted. Up to 32 items it took 2 s.
4. **A size of base with a share of just over two cases can get none.** NOTES.md only warns of
   shares below two. With a limit of 12, "insert + insert" has none on 6 items, whose share is 2.06.
   The largest such share that I saw was 2.34.
