// Sides that make two edits, as they're scripted and judged with the default sizes.

import mergeintent { Answer, Case, Trial, judge }
import ../src/helpers { document }
import ./grading_helpers { columns, scripted }

fn example(case: Case, answer: Answer) -> Text {
  verdict = judge(case, answer)
  "{Trial<Bool> { case, base: true, ours: true, theirs: true, merged: none, answer, verdict }}"
}

// The row and the distance that a case counts under, and then its right answers.
fn summary(documents: Str) -> Text {
  case = scripted(documents) else return "not tried"
  expect judge(case, :conflict) == if case.is_contradictory() { :correct } else { :cautious }
  expect case.accepted().all(merged => judge(case, :clean(merged)) == :correct)

  lines = example(case, :conflict).lines().map(line => "{line}")
  heading = lines[0].cut_text(": ").1 else panic("the verdict comes first")
  "{heading}: {lines[5].trim_prefix("  wanted  ")}"
}

test summary {
  "A1 B1 C1 D1 E1 / A2 B1 C1 D1 / A1 B1 C2 D1 E1" => "change + two edits, 1 item apart: A2 B1 C2 D1"
  "A1 B1 C1 / A2 B1 C2 / A3 B1 C1"                => "change + two edits, same item: a conflict"
  "A1 B1 C1 / A2 B1 C2 / A2 B1 C1"                => "change + two edits, same item: A2 B1 C2"
  "A1 B1 / empty / A1 C1 B1"                      => "insert + two edits, adjacent: C1"
  "A1 / A1 B1 C1 / A1 D1"                         => "insert + two edits, same place: A1 B1 C1 D1 or A1 D1 B1 C1"
  "A1 / A1 C1 B1 / A1 D1"                         => "insert + two edits, same place: A1 C1 B1 D1 or A1 D1 C1 B1"
  "A1 / A1 B1 C1 / A1 B1"                         => "insert + two edits, same item: A1 B1 C1"
  "A1 / A1 B1 C1 / A1 B1 D1"                      => "two edits + two edits, same item: A1 B1 C1 D1 or A1 B1 D1 C1"
  "A1 / A1 B1 C1 / A1 C1 B1"                      => "two edits + two edits, same item: a conflict"
  "A1 / A1 B1 C1 / A1"                            => "two edits alone, one side only: A1 B1 C1"
  "A1 B1 / A1 C1 / A1 D1"                         => "two edits + two edits, same item: A1 C1 D1 or A1 D1 C1"
  "A1 B1 / A1 C1 / A1 C1"                         => "two edits + two edits, same item: A1 C1"
  "A1 B1 / A1 C1 / A1 B2"                         => "change + two edits, same item: a conflict"
  "A1 B1 / A1 C1 / D1 A1 B1"                      => "insert + two edits, 1 item apart: D1 A1 C1"
  "A1 B1 / A1 C1 / A1 D1 B1"                      => "insert + two edits, same place: A1 C1 D1 or A1 D1 C1"
  "A1 B1 / A1 C1 / A1 B1 D1"                      => "insert + two edits, same place: A1 C1 D1 or A1 D1 C1"
  "A1 B1 / A1 C1 / A1 B1 C1"                      => "insert + two edits, same item: A1 C1"
  "A1 B1 / A1 C1 / A2 B1 D1"                      => "not tried"
  "A1 B1 C1 / B1 C1 A2 / A1 B2 C1"                => "change + two edits, adjacent: B2 C1 A2"
}

test columns {
  "A1 B1 C1 D1 E1 / A2 B1 C1 D1 / A1 B1 C2 D1 E1", "A2 B1 C2 D1 E1" => "Resurrected"
  "A1 B1 C1 D1 E1 / A2 B1 C1 D1 / A1 B1 C2 D1 E1", "A1 B1 C2 D1"    => "Lost, Resurrected"
  "A1 B1 C1 / A2 B1 C2 / A3 B1 C1", "A2 B1 C2"                      => "Missed conflict"
  "A1 B1 / empty / A1 C1 B1", "empty"                               => "Lost"
  "A1 B1 / empty / A1 C1 B1", "A1 C1 B1"                            => "Resurrected"
  "A1 / A1 B1 C1 / A1 D1", "A1 B1 D1 C1"                            => "Misordered"
  "A1 / A1 B1 C1 / A1 D1", "A1 C1 B1 D1"                            => "Misordered"
  "A1 / A1 B1 C1 / A1 B1", "A1 B1 C1 B1"                            => "Corrupted"
  "A1 B1 C1 / B1 C1 A2 / A1 B2 C1", "A2 B2 C1"                      => "Lost"
  "A1 B1 C1 / B1 C1 A2 / A1 B2 C1", "B2 C1 A1"                      => "Lost, Resurrected"
  "A1 B1 C1 D1 E1 / B1 C1 A1 D1 E1 / A1 D1 E1", "A1 E1 D1"          => "Misordered"
  "A1 C1 E1 / A1 B1 C1 D1 E1 / A1 C1", "A1 B1 C1 D1", false         => "Correct"
  "A1 C1 E1 / A1 B1 C1 D1 E1 / A1 C1", "D1 B1 A1 C1", false         => "Correct"
  "A1 C1 E1 / A1 B1 C1 D1 E1 / A1 C1", "A1 B1 C1", false            => "Lost"
  "A1 B1 / A1 C1 / A1 D1 B1", "D1 C1 A1", false                     => "Correct"
  "A1 B1 / A1 C1 / A1 B1 D1", "D1 C1 A1", false                     => "Correct"
}

test "an example names both edits" {
  case = scripted("A1 B1 C1 D1 E1 / A2 B1 C1 D1 / A1 B1 C2 D1 E1") else panic("it's tried")
  expect case == Case { size: 5, ours: :two(:change(0, 2), :delete(4)), theirs: :change(2, 2) }
  expect example(case, :clean(document("A2 B1 C2 D1 E1"))) == """
    Silent damage: change + two edits, 1 item apart
      base    A1 B1 C1 D1 E1
      ours    A2 B1 C1 D1     (changes A1 to A2, and deletes E)
      theirs  A1 B1 C2 D1 E1  (changes C1 to C2)
      merged  A2 B1 C2 D1 E1
      wanted  A2 B1 C2 D1
      - E1 was removed, but is back
    """
}

test "an example says that an item is inside a block" {
  case = scripted("A1 / A1 B1 C1 / A1 D1") else panic("it's tried")
  expect example(case, :clean(document("A1 B1 D1 C1")))
    .ends_with("\n  - D1 is inside the block B1 C1")
}

test "an example names a map's keys as its documents do" {
  case = scripted("A1 C1 E1 / A1 B1 C1 D1 E1 / A1 C1", false) else panic("it's tried")
  expect example(case, :clean(document("A1 B1 C1"))) == """
    Silent damage: delete + two edits, adjacent
      base    A1 C1 E1
      ours    A1 B1 C1 D1 E1  (inserts B before C, and inserts D before E)
      theirs  A1 C1           (deletes E)
      merged  A1 B1 C1
      wanted  A1 B1 C1 D1, in any order
      - D1 is missing
    """
}
