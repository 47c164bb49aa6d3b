// What callers already rely on: cases that they wrote by hand, and the order of the script.

import mergeintent { Answer, Case, Edit, Harm, Options, SingleEdit, judge }
import ../src/helpers { document, documents_of, three_documents }
import ./grading_helpers { documents_tried, grade_lists }

fn verdict(case: Case, merged: Str) -> Text {
  answer: Answer = if merged == "conflict" { :conflict } else { :clean(document(merged)) }
  "{judge(case, answer)}"
}

test "one new version at two places is a contradiction only if order matters" {
  ordered = Case { size: 1, ours: :insert_version(1, 0, 2), theirs: :insert_version(1, 1, 2) }
  expect documents_of(ordered) == three_documents("A1 / B2 A1 / A1 B2")
  expect verdict(ordered, "conflict") == "Correct"
  expect judge(ordered, :clean(document("A1 B2"))) == :damaged([:missed_conflict])

  unordered = Case { ..ordered, is_ordered: false }
  expect verdict(unordered, "A1 B2") == "Correct"
  expect verdict(unordered, "conflict") == "Cautious conflict"
  expect verdict(unordered, "A1 B1")
    == "Silent damage: B2 is missing; B1 is in none of the three documents"
}

test "a new version can have an id that the base skips" {
  case = Case { size: 2, ours: :insert_version(1, 1, 2), theirs: :delete(2), is_ordered: false }
  expect documents_of(case) == three_documents("A1 C1 / A1 B2 C1 / A1")
  expect case.ours.description(2, case.numbering()) == "inserts B2 before C"
  expect "{case.distance()}" == "adjacent"
  expect verdict(case, "B2 A1") == "Correct"
  expect verdict(case, "A1 B2 C1") == "Silent damage: C1 was removed, but is back"
}

test "a base can skip the ids of four new items" {
  case = Case {
    size: 3,
    ours: :two(:insert(0, 0), :insert(2, 1)),
    theirs: :two(:insert(4, 2), :insert(6, 3)),
    is_ordered: false,
  }

  expect case.base_items() == document("B1 D1 F1") and "{case.distance()}" == "1 item apart"
  expect verdict(case, "G1 F1 E1 D1 C1 B1 A1") == "Correct"
  expect verdict(case, "A1 B1 C1 D1 E1 F1") == "Silent damage: G1 is missing"
}

test "two edits are described as they're written, and combine in any order" {
  case = Case {
    size: 4,
    ours: :two(:delete(3), :change(0, 2)),
    theirs: :two(:change(1, 0), :move(1, 4)),
  }

  expect case.ours.description(4) == "deletes D, and changes A1 to A2"
  expect case.accepted() == [document("A2 C1 B0")]
  expect verdict(case, "A2 B0 C1") == "Silent damage: B is back where it was before the move"
}

// This stops compiling if SingleEdit gets another case or field.
fn inserted_id(made: SingleEdit) -> Size? {
  match made {
    :insert(id, _) => id
    :keep | :delete(_) | :change(_, _) | :move(_, _) | :swap(_) => none
  }
}

test "an insertion's version is given apart from its parts" {
  made = Edit.insert_version(1, 0, 2)
  expect made.parts() == (:insert(1, 0), :keep) and inserted_id(made.parts().0) == 1
  expect made.new_version() == 2 and Edit.insert(1, 0).new_version() == 1
}

test "an edit that doesn't fit is still described as it's written" {
  expect Edit.insert_version(1, 0, 1).description(1) == "inserts B1 before A"
}

test "a map of one item has 68 cases with single edits, which start with the same four" {
  tried = documents_tried(Options {
    min_items: 1,
    max_items: 1,
    is_ordered: false,
    max_items_for_two_edits: none,
  })

  first_four = ["A1 / A1 / B1 A1", "B1 / B1 / A1 B1", "A1 / A1 / A1 B1", "A1 / A1 / empty"]
  expect tried.size == 68 and tried[..4] == first_four.map(text => three_documents(text))
}

// The cases that are tried, Correct, Damaged, Lost, Resurrected and Missed conflicts.
fn counts_for_taking_ours(is_ordered: Bool) -> List<Int> {
  total = grade_lists((_, ours, _) => ours, Options { is_ordered, max_cases_per_row: 10 }).total
  [total.cases(), total.correct, total.damaged].list()
    + [Harm.lost_work, :resurrected, :missed_conflict].map(harm => total.cases_with(harm))
}

test counts_for_taking_ours {
  true  => [200, 36, 164, 107, 77, 26]
  false => [140, 30, 110, 72, 61, 12]
}

fn checksum(options: Options) -> Int {
  var sum = 0
  for (base, ours, theirs) in documents_tried(options) {
    for items in [base, ours, theirs] {
      sum = sum * 31 + items.size
      for item in items {
        sum = (sum * 101 + item.id * 5 + item.version) % 1_000_000_007
      }
    }
  }

  sum
}

// If one of these changes, so may a user's examples, and the cases that a run with a limit tries.
test checksum {
  Options {}                         => 906_009_119
  Options { is_ordered: false }      => 253_885_314
  Options { max_cases_per_row: 100 } => 407_432_477
  Options { is_ordered: false, max_cases_per_row: 100 } => 18_214_985
}
