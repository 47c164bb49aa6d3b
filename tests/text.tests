// Grades merges of text, through only what the package's users can see.

import diff
import mergeintent {
  Case, Distance, Harm, Item, Options, Unreadable, find_items, grade, grade_text,
}

const small = Options { max_items: 4 }

fn lines(items: [Item]) -> Text { items.map(item => "{item.marker()}\n").join("") }

fn merge_lines(base: Str, ours: Str, theirs: Str) -> Text? {
  diff.merge(base, ours, theirs).text().map(merged => merged.utf8_lossy())
}

// Keeps both sides of each conflict, as git's union merge does.
fn merge_by_union(base: Str, ours: Str, theirs: Str) -> Text {
  var merged = List<u8>()
  for chunk in diff.merge(base, ours, theirs).chunks {
    match chunk {
      :resolved(text) => merged.extend(text)
      :conflict(sides) => merged.extend(concat([sides.ours, sides.theirs]))
    }
  }

  merged.utf8_lossy()
}

test "a line merge is cautious about neighbors, and right about edits that are apart" {
  report = grade_text(lines, merge_lines, small)
  row = report.row(:delete, :change) else panic("deletions are paired with changes")
  for distance, tally in row.by_distance {
    expect (if distance == :apart(0) { tally.cautious } else { tally.correct }) == tally.cases()
  }

  expect row.by_distance.size == 4
}

test "a line merge brings back an item that one side deleted and the other moved" {
  report = grade_text(lines, merge_lines, small)
  row = report.row(:delete, :move) else panic("deletions are paired with moves")
  [swapped, trial] =
    row.examples.filter(trial => trial.verdict is :damaged(_)) else panic("there are two harms")
  expect swapped.verdict == :damaged([:resurrected(Item { id: 0 })])
  expect swapped.case == Case { size: 2, ours: :delete(0), theirs: :swap(0) }
  expect trial.verdict == :damaged([:missed_conflict]) and trial.case.size == 3
  expect merge_lines(trial.base, trial.ours, trial.theirs) == trial.merged
}

test "a union merge is right about insertions at one place, and resurrects deleted lines" {
  report = grade_text(lines, (base, ours, theirs) => merge_by_union(base, ours, theirs), small)
  same_place =
    report.row(:insert, :insert)?.by_distance.get(:same_place) else panic("it's scripted")
  expect same_place.correct == 2 * (1 + 2 + 3 + 4 + 5) and same_place.correct == same_place.cases()
  expect report.total.cautious == 0 and report.total.cases_with(:resurrected) > 0
}

fn comma_list(items: [Item]) -> Text { "[\n{items.map(item => item.marker()).join(",\n")}\n]\n" }

test "a missing comma is damage, though every item is in its place" {
  options = Options { max_items: 0, max_items_for_two_edits: none }
  report =
    grade_text(comma_list, (base, ours, theirs) => merge_by_union(base, ours, theirs), options)
  expect report.total.cases_with(:corrupted) == 2

  // The others have two versions of one new item.
  expect report.total.cases_with(:missed_conflict) == 2 and report.total.damaged == 4
  expect report.rows[0].examples[0].merged == "[\nitemA1\nitemB1\n]\n"
  expect report.rows[0].examples[0].verdict == :damaged([:garbled])
}

test "any other difference from what the builder writes is damage too" {
  (written, returned) = each(("]\n", "]"), ("[", " ["), ("]", ")"), ("\n", "\r\n"))
  report = grade_text(comma_list, (_, ours, _) => ours.replace(written, returned), Options {
    max_items: 0,
  })

  // The two cases with one block in opposite orders are missed conflicts, whatever the result. So
  // are the two with different versions of one new item.
  expect report.total.cases_with(:missed_conflict) == 4
  expect report.total.cases_with(:corrupted) == report.total.cases() - 4
}

test "a builder that sorts demands a sorted result, even where order doesn't matter" {
  is_sorting = each(true, false)
  report = grade_text(
    items => lines(if is_sorting { items.sorted_by(item => item.id) } else { copy items }),
    (base, ours, theirs) => merge_by_union(base, ours, theirs),
    Options { max_items: 0, is_ordered: false, max_items_for_two_edits: none },
  )

  // The union has ours first, so it's out of order in the one case where ours is the greater.
  expect report.total.cases_with(:corrupted) == Int(is_sorting)

  // It also keeps both versions of one new item, whichever side has which.
  expect report.total.cases_with(:missed_conflict) == 2
  expect report.total.damaged == 2 + Int(is_sorting)
}

test "a merge that reformats can be graded by its markers alone" {
  reformatted = grade(
    lines,
    text => some(find_items(text)),
    (base, ours, theirs) => merge_lines(base, ours, theirs).map(text => text.replace("\n", "\r\n")),
    small,
  )

  expect reformatted.total == grade_text(lines, merge_lines, small).total
}

test "a builder has to write each marker once" {
  copies = each(0, 2)
  expect grade_text(items => lines(items).repeat(copies), merge_lines) fails Unreadable { .. }
}
