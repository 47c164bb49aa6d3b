// Runs with a limit on the cases in each row.

import mergeintent { Case, Distance, EditKind, Harm, Item, Options, Report, grade, judge }
import sim
import tasks
import ../src/helpers { Items, documents_of }
import ../src/script { each_case }
import ../src/tallies { harms_in }
import ./grading_helpers { documents_tried, grade_lists }

const quick = Options { max_cases_per_row: 100 }

fn last_lines(report: Report<Items>) -> (Text, Text) {
  [.., before, last] = report.table().lines().map(line => "{line}") else panic("there's a total")
  (before, last)
}

test "a limit of 100 tries the small rows whole, and 99 or 100 cases of each other" {
  var merges = 0
  report = grade_lists((_, _, _) => {
    merges += 1
    none
  }, quick)

  expect report.rows.size == 20
  for row in report.rows {
    match row.kinds {
      (:insert, :keep) => { expect row.tally.cases() == 90 }
      (:delete, :keep) => { expect row.tally.cases() == 72 }
      else => { expect 99 <= row.tally.cases() <= 100 }
    }
  }

  expect report.total.cases() == merges and report.cases_left_out == 193_884 - merges
  expect report.by_distance.values().sum(tally => tally.cases()) == merges
  (before, last) = last_lines(report)
  expect before.starts_with("Total  ") and last == "Tried {merges} of 193884 cases"
}

test "only the row that's over the limit loses cases" {
  options = Options { max_items: 1, max_items_for_two_edits: none }
  full = grade_lists((_, _, _) => none, options)
  report = grade_lists((_, _, _) => none, Options { ..options, max_cases_per_row: 10 })
  expect full.rows[0].kinds == (:insert, :insert) and full.rows[0].tally.cases() == 25
  expect report.rows[1..] == full.rows[1..]
  expect (report.rows[0].tally.cases(), last_lines(report).1, report.cases_left_out) is (
    9,
    "Tried 44 of 60 cases",
    16,
  ) | (10, "Tried 45 of 60 cases", 15)
}

test "a limit that no row is over changes nothing" {
  set_time_limit(120s)
  full = grade_lists((_, ours, _) => ours, Options {})
  report = grade_lists((_, ours, _) => ours, Options { max_cases_per_row: each(149_189, 150_000) })
  expect "{report}" == "{full}" and report.rows == full.rows and report.total == full.total
  expect last_lines(report).1.starts_with("Total  ")
  expect report.cases_left_out == 0 and full.cases_left_out == 0
}

fn rows_with_missed_conflicts(options: Options) -> List<(EditKind, EditKind)> {
  rows = grade_lists((_, ours, _) => ours, options).rows
  rows.filter(row => row.tally.cases_with(:missed_conflict) > 0).map(row => row.kinds)
}

test "each row that has a missed conflict in the full run has one at the lowest limit" {
  set_time_limit(120s)
  full = rows_with_missed_conflicts(Options {})
  expect full.size == 10 and rows_with_missed_conflicts(Options { max_cases_per_row: 10 }) == full
}

fn is_allowed(limit: Size) -> Bool {
  _ = tasks.isolated(() => Options { max_cases_per_row: limit }) catch _ { return false }
  true
}

test "a limit below 10 is refused" {
  sim.allow_panics(2)
  expect not is_allowed(9) and not is_allowed(0) and is_allowed(10)
}

// The cases that a run tries, as the full run has them.
fn tried_in(options: Options) -> List<Case> {
  given = documents_tried(options)
  var found = List<Case>()
  each_case(Options { ..options, max_cases_per_row: none }, case => {
    if given.get(found.size) is some(next) and next == documents_of(case) { found.push(case) }
  })

  expect found.size == given.size
  found
}

fn sizes_in_row(tried: [Case], kind: EditKind) -> Set<Size> {
  Set.of(
    tried
      .filter(case => case.ours.kind() == kind and case.theirs.kind() == kind)
      .map(case => case.size)
  )
}

test "a row's cases are on bases of several sizes, and a second run has the same ones" {
  tried = tried_in(quick)
  expect sizes_in_row(tried, :insert).has_all(Set.of([4, 8]))
  expect sizes_in_row(tried, :two_edits).has_all(Set.of([4, 5]))
  expect documents_tried(quick) == tried.map(case => documents_of(case))
}

// Nothing promises this. With a limit of 98 or 104, no edits are 7 items apart, so a change to the
// script may well break it without being wrong.
test "the one sample that a limit of 100 gives happens to have edits at every distance" {
  report = grade_lists((_, _, _) => none, quick)
  for items in 0..=7 { expect report.by_distance.has(:apart(items)) }
  for distance in [Distance.one_sided, :same_item, :same_place] {
    expect report.by_distance.has(distance)
  }
}

test "the builder and the reader only see the cases that are tried" {
  var built = List<Items>(), read_back = List<Items>()
  _ = grade(
    list => {
      built.push(list)
      copy list
    },
    list => {
      read_back.push(list)
      some(copy list)
    },
    (_, _, _) => none,
    quick,
  )

  wanted = documents_tried(quick).flat_map(((base, ours, theirs)) => [base, ours, theirs].list())
  expect built == wanted and read_back == wanted
}

test "a merge that returns the base is damaged in every case, with the smallest examples" {
  report = grade_lists((base, _, _) => base, quick)
  tried = tried_in(quick)
  expect report.total.damaged == tried.size and report.total.cases() == tried.size
  for row in report.rows {
    in_row = tried.filter(case => {
      Set.of([case.ours.kind(), case.theirs.kind()]) == Set.of([row.kinds.0, row.kinds.1])
    })

    for harm in Harm.all {
      harmed = in_row.filter(case => harms_in(judge(case, :clean(case.base_items()))).has(harm))
      example = row.examples.first_where(trial => harms_in(trial.verdict).has(harm))
      expect row.tally.cases_with(harm) == harmed.size
      expect example.map(trial => trial.case.size) == harmed.map(case => case.size).min()
    }

    for trial in row.examples {
      expect in_row.has(trial.case) and trial.verdict == judge(trial.case, :clean(trial.base))
    }
  }
}
