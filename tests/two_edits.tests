// Sides that make two edits, as they're scripted and judged with the default sizes.

import mergeintent { Answer, Case, Item, Options, Trial, judge }
import ../src/items { items_text }
import ../src/script { each_case }
import ../src/tallies { harms_in }

// Reads a document in which a letter alone is version 1.
fn document(text: Str) -> List<Item> {
  text.words().map(word => Item {
    id: Size(Int(word[0]) - Int('A')),
    version: Size(word[1..].to_int() else 1),
  })
}

// Finds the case whose documents are written as "base / ours / theirs". It has to be tried both
// ways round or not at all, and just once.
fn scripted(documents: Str, is_ordered: Bool = true) -> Case? {
  [base, ours, theirs] = documents.split('/').map(text => document(text)) else panic("three")
  var found = List<Case>(), mirrored = 0
  each_case(Options { min_items: base.size, max_items: base.size, is_ordered }, case => {
    our_items = case.our_items()
    if (our_items != ours and our_items != theirs) or case.base_items() != base { return }
    if our_items == ours and case.their_items() == theirs { found.push(case) }
    if our_items == theirs and case.their_items() == ours { mirrored += 1 }
  })

  expect found.size <= 1 and mirrored == found.size
  found.first()
}

fn example(case: Case, answer: Answer) -> Text {
  verdict = judge(case, answer)
  "{Trial<Bool> { case, base: true, ours: true, theirs: true, merged: none, answer, verdict }}"
}

// The row and the distance that a case counts under, and then its right answers.
fn summary(documents: Str) -> Text {
  case = scripted(documents) else return "not tried"
  expect judge(case, :conflict) == if case.is_contradictory() { :correct } else { :cautious }
  expect case.accepted().all(merged => judge(case, :clean(merged)) == :correct)

  lines = example(case, :conflict).lines().map(line => "{line}")
  heading = lines[0].cut_text(": ").1 else panic("the verdict comes first")
  "{heading}: {lines[5].trim_prefix("  wanted  ").replace("1", "")}"
}

test summary {
  "A B C D E / A2 B C D / A B C2 D E" => "change + two edits, 1 item apart: A2 B C2 D"
  "A B C / A2 B C2 / A3 B C"          => "change + two edits, same item: a conflict"
  "A B C / A2 B C2 / A2 B C"          => "change + two edits, same item: A2 B C2"
  "A B / / A C B"                     => "insert + two edits, adjacent: C"
  "A / A B C / A D"                   => "insert + two edits, same place: A B C D or A D B C"
  "A / A C B / A D"                   => "insert + two edits, same place: A C B D or A D C B"
  "A / A B C / A B"                   => "insert + two edits, same item: A B C"
  "A / A B C / A B D"                 => "two edits + two edits, same item: A B C D or A B D C"
  "A / A B C / A C B"                 => "two edits + two edits, same item: a conflict"
  "A / A B C / A"                     => "two edits alone, one side only: A B C"
  "A B / A C / A D"                   => "two edits + two edits, same item: A C D or A D C"
  "A B / A C / A C"                   => "two edits + two edits, same item: A C"
  "A B / A C / A B2"                  => "change + two edits, same item: a conflict"
  "A B / A C / D A B"                 => "insert + two edits, 1 item apart: D A C"
  "A B / A C / A D B"                 => "insert + two edits, same place: A C D or A D C"
  "A B / A C / A B D"                 => "insert + two edits, same place: A C D or A D C"
  "A B / A C / A B C"                 => "insert + two edits, same item: A C"
  "A B / A C / A2 B D"                => "not tried"
  "A B C / B C A2 / A B2 C"           => "change + two edits, adjacent: B2 C A2"
}

fn columns(documents: Str, merged: Str, is_ordered: Bool) -> Text {
  case = scripted(documents, is_ordered) else return "not tried"
  verdict = judge(case, :clean(document(merged)))
  if verdict is :correct { "Correct" } else { harms_in(verdict).map(harm => harm.title).join(", ") }
}

test columns {
  "A B C D E / A2 B C D / A B C2 D E", "A2 B C2 D E", true => "Resurrected"
  "A B C D E / A2 B C D / A B C2 D E", "A B C2 D", true    => "Lost, Resurrected"
  "A B C / A2 B C2 / A3 B C", "A2 B C2", true              => "Missed conflict"
  "A B / / A C B", "", true                                => "Lost"
  "A B / / A C B", "A C B", true                           => "Resurrected"
  "A / A B C / A D", "A B D C", true                       => "Misordered"
  "A / A B C / A D", "A C B D", true                       => "Misordered"
  "A / A B C / A B", "A B C B", true                       => "Corrupted"
  "A B C / B C A2 / A B2 C", "A2 B2 C", true               => "Lost"
  "A B C / B C A2 / A B2 C", "B2 C A", true                => "Lost, Resurrected"
  "A B C D E / B C A D E / A D E", "A E D", true           => "Misordered"
  "A C E / A B C D E / A C", "A B C D", false              => "Correct"
  "A C E / A B C D E / A C", "D B A C", false              => "Correct"
  "A C E / A B C D E / A C", "A B C", false                => "Lost"
  "A B / A C / A D B", "D C A", false                      => "Correct"
  "A B / A C / A B D", "D C A", false                      => "Correct"
}

test "an example names both edits" {
  case = scripted("A B C D E / A2 B C D / A B C2 D E") else panic("it's tried")
  expect case == Case { size: 5, ours: :two(:change(0, 2), :delete(4)), theirs: :change(2, 2) }
  expect example(case, :clean(document("A2 B C2 D E"))) == """
    Silent damage: change + two edits, 1 item apart
      base    A1 B1 C1 D1 E1
      ours    A2 B1 C1 D1     (changes A1 to A2, and deletes E)
      theirs  A1 B1 C2 D1 E1  (changes C1 to C2)
      merged  A2 B1 C2 D1 E1
      wanted  A2 B1 C2 D1
      - E1 was removed, but is back
    """
}

test "an example says that an item is inside a block" {
  case = scripted("A / A B C / A D") else panic("it's tried")
  expect example(case, :clean(document("A B D C"))).ends_with("\n  - D1 is inside the block B1 C1")
}

test "an example names a map's keys as its documents do" {
  case = scripted("A C E / A B C D E / A C", false) else panic("it's tried")
  expect example(case, :clean(document("A B C"))) == """
    Silent damage: delete + two edits, adjacent
      base    A1 C1 E1
      ours    A1 B1 C1 D1 E1  (inserts B before C, and inserts D before E)
      theirs  A1 C1           (deletes E)
      merged  A1 B1 C1
      wanted  A1 B1 C1 D1, in any order
      - D1 is missing
    """
}
