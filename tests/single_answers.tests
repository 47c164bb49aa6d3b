// Where a report counts one answer to one scripted case, whose documents are written as
// "base / ours / theirs". tests/two_edits.tests has more for sides that make two edits.

import ../src/helpers { document }
import ./grading_helpers { columns, grade_answer, harms_found }

test columns {
  "A1 / A0 / A1", "A0"                               => "Correct"
  "A1 / A0 / A1", "A1"                               => "Lost, Resurrected"
  "A1 / A0 / A2", "conflict"                         => "Correct"
  "A1 / A0 / A2", "A0"                               => "Missed conflict"
  "A1 / A0 / A2", "A2"                               => "Missed conflict"
  "A1 / A2 / A0", "A2"                               => "Missed conflict"
  "A1 / A0 / A0", "A0"                               => "Correct"
  "A1 B1 / B1 A1 / A1 B1", "B1 A1"                   => "Correct"
  "A1 B1 / B1 A1 / A1 B1", "conflict"                => "Cautious"
  "A1 B1 / B1 A1 / A1 B1", "A1 B1"                   => "Lost"
  "A1 B1 C1 D1 / B1 A1 C1 D1 / A1 B1 C1", "B1 A1 C1" => "Correct"
  "A1 B1 C1 D1 / B1 A1 C1 D1 / A1 B1 C1", "A1 B1 C1" => "Lost"
  "A1 B1 / B1 A1 / A2 B1", "B1 A2"                   => "Correct"
  "A1 B1 / B1 A1 / A2 B1", "A2 B1"                   => "Lost"
  "A1 B1 / B1 A1 / A2 B1", "B1 A1"                   => "Lost, Resurrected"
  "A1 B1 / B1 A1 / A1 B2", "B2 A1"                   => "Correct"
  "A1 B1 / B1 A1 / A1 B2", "A1 B2"                   => "Lost"
  "A1 B1 / B1 A1 / A1 B2", "B1 A1"                   => "Lost, Resurrected"
  "A1 B1 C1 D1 E1 / B1 A1 C1 D1 E1 / A1 B1 C1 E1 D1", "B1 A1 C1 E1 D1" => "Correct"
  "A1 B1 C1 D1 E1 / B1 A1 C1 D1 E1 / A1 B1 C1 E1 D1", "B1 A1 C1 D1 E1" => "Lost"
  "A1 B1 C1 / B1 A1 C1 / B1 C1", "B1 C1"             => "Correct"
  "A1 B1 C1 / B1 A1 C1 / B1 C1", "B1 A1 C1"          => "Resurrected"
  "A1 B1 C1 / B1 A1 C1 / B1 C1", "C1 B1"             => "Misordered"
  "A1 B1 C1 / B1 A1 C1 / B1 C1", "conflict"          => "Cautious"
  "A1 / B1 / A1 C1", "B1 C1"                         => "Correct"
  "A1 / B1 / A1 C1", "C1 B1"                         => "Correct"
  "A1 / B1 / A1 C1", "B1"                            => "Lost"
  "A1 / B1 / A1 C1", "B1 A1 C1"                      => "Resurrected"
  "A1 / B1 / A1 C1", "conflict"                      => "Cautious"
  "A1 / B1 / C1 A1", "B1 C1"                         => "Correct"
  "A1 / B1 / C1 A1", "C1 B1"                         => "Correct"
  "A1 / B1 / C1 A1", "B1"                            => "Lost"
  "A1 / B1 / C1 A1", "B1 A1 C1"                      => "Resurrected"
  "A1 / B1 / C1 A1", "conflict"                      => "Cautious"
  "A1 / B1 / A1 B1", "B1"                            => "Correct"
  "A1 / B1 / A1 B1", "B1 B1"                         => "Corrupted"
}

fn columns_for_far_changes(merged: Str) -> Text {
  columns("A1 B1 C1 D1 E1 F1 G1 H1 / A2 B1 C1 D1 E1 F1 G1 H2 / A1 B1 C1 D2 E1 F1 G1 H1", merged)
}

test columns_for_far_changes {
  "A2 B1 C1 D2 E1 F1 G1 H2" => "Correct"
  "A2 B1 C1 D2 E1 F1 G1 H1" => "Lost, Resurrected"
}

// The row and the distance that three documents count under, as an example gives them.
fn heading(documents: Str) -> Text {
  report = grade_answer(documents, "conflict") else return "not tried"
  "{report.rows.flat_map(row => row.examples)[0]}".lines()[0].trim_prefix("Cautious conflict: ")
}

test heading {
  "A1 B1 / B1 A1 / A1 B1"                      => "move alone, one side only"
  "A1 B1 / B1 A1 / B1 A1"                      => "move + move, same item"
  "A1 B1 / B1 A1 / A2 B1"                      => "change + move, same item"
  "A1 B1 / B1 A1 / A1 B2"                      => "change + move, same item"
  "A1 B1 C1 D1 / B1 A1 C1 D1 / A1 B1 C1"       => "delete + move, 1 item apart"
  "A1 B1 C1 D1 / B1 A1 C1 D1 / B1 C1 D1"       => "delete + move, same item"
  "A1 B1 C1 / B1 A1 C1 / B1 C1"                => "delete + move, same item"
  "A1 B1 C1 D1 / B1 A1 C1 D1 / A1 B1 E1 C1 D1" => "not tried"
  "A1 B1 C1 D1 / B1 A1 C1 D1 / A1 C1 B1 D1"    => "not tried"
  "A1 B1 C1 D1 / B1 A1 C1 D1 / A1 B1 D1 C1"    => "not tried"
}

test "a key that's put among a map's others has to survive, in any order" {
  merged = each("A1 B1 C1", "A1 C1 B1", "B1 A1 C1", "B1 C1 A1", "C1 A1 B1", "C1 B1 A1")
  right = grade_answer("A1 C1 / A1 B1 C1 / A1 C1", merged, false) else panic("it's tried")
  expect right.total.correct == right.total.cases()

  wrong = grade_answer("A1 C1 / A1 B1 C1 / A1 C1", "A1 C1", false) else panic("it's tried")
  expect harms_found(wrong.total) == [:lost_work]
  expect "{wrong.rows.flat_map(row => row.examples)[0]}" == """
    Silent damage: insert alone, one side only
      base    A1 C1
      ours    A1 B1 C1  (inserts B before C)
      theirs  A1 C1     (changes nothing)
      merged  A1 C1
      wanted  A1 B1 C1, in any order
      - B1 is missing
    """
}

test "when both sides put a key at one place in a map, each gets a turn at the lesser" {
  (ours, theirs) = each(("A1 B1 D1", "A1 C1 D1"), ("A1 C1 D1", "A1 B1 D1"))
  report = grade_answer("A1 D1 / {ours} / {theirs}", "A1 D1", false) else panic("it's tried")
  trial = report.rows.flat_map(row => row.examples)[0]
  expect "{trial}".starts_with("Silent damage: insert + insert, same place")
  expect "{trial.verdict}" == "Silent damage: B1 is missing; C1 is missing"
  expect trial.case.accepted() == [document("A1 B1 C1 D1")]
}
