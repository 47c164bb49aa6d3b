// Runs with a limit on the cases in each row.

import mergeintent { Item, Options, Report, grade }
import sim
import tasks

type Items = List<Item>

const quick = Options { max_cases_per_row: 100 }

fn grade_lists(merge: fn(Items, Items, Items) -> Items?, options: Options) -> Report<Items> {
  grade(list => copy list, list => some(copy list), merge, options)
}

fn last_lines(report: Report<Items>) -> (Text, Text) {
  [.., before, last] = report.table().lines().map(line => "{line}") else panic("there's a total")
  (before, last)
}

test "a limit of 100 tries the small rows whole, and 99 or 100 cases of each other" {
  var merges = 0
  report = grade_lists((_, _, _) => {
    merges += 1
    none
  }, quick)

  expect report.rows.size == 20
  for row in report.rows {
    match row.kinds {
      (:insert, :keep) => { expect row.tally.cases() == 90 }
      (:delete, :keep) => { expect row.tally.cases() == 72 }
      else => { expect 99 <= row.tally.cases() <= 100 }
    }
  }

  expect report.total.cases() == merges and report.cases_left_out == 192_652 - merges
  expect report.by_distance.values().sum(tally => tally.cases()) == merges
  (before, last) = last_lines(report)
  expect before.starts_with("Total  ") and last == "Tried {merges} of 192652 cases"
}

test "only the row that's over the limit loses cases" {
  options = Options { max_items: 1, max_items_for_two_edits: none }
  full = grade_lists((_, _, _) => none, options)
  report = grade_lists((_, _, _) => none, Options { ..options, max_cases_per_row: 10 })
  expect full.rows[0].kinds == (:insert, :insert) and full.rows[0].tally.cases() == 15
  expect report.rows[1..] == full.rows[1..]
  expect (report.rows[0].tally.cases(), last_lines(report).1, report.cases_left_out) is (
    9,
    "Tried 44 of 50 cases",
    6,
  ) | (10, "Tried 45 of 50 cases", 5)
}

test "a limit that no row is over changes nothing" {
  set_time_limit(120s)
  full = grade_lists((_, ours, _) => ours, Options {})
  report = grade_lists((_, ours, _) => ours, Options { max_cases_per_row: each(149_189, 150_000) })
  expect "{report}" == "{full}" and report.rows == full.rows and report.total == full.total
  expect last_lines(report).1.starts_with("Total  ")
  expect report.cases_left_out == 0 and full.cases_left_out == 0
}

fn is_allowed(limit: Size) -> Bool {
  _ = tasks.isolated(() => Options { max_cases_per_row: limit }) catch _ { return false }
  true
}

test "a limit below 10 is refused" {
  sim.allow_panics(2)
  expect not is_allowed(9) and not is_allowed(0) and is_allowed(10)
}
