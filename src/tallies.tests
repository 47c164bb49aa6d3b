import ./cases { Case }
import ./edits { Edit }
import ./helpers { document }
import ./verdicts { judge }

// Returns the columns that count a clean merge of two edits to A1 B1 C1 D1.
fn columns(ours: Edit, theirs: Edit, merged: Str) -> Text {
  var tally = Tally.new()
  tally.record(judge(Case { size: 4, ours, theirs }, :clean(document(merged))))
  expect Harm.all.all(harm => tally.cases_with(harm) <= tally.damaged)
  Harm.all.filter(harm => tally.cases_with(harm) == 1).map(harm => harm.title).join(", ")
}

test columns {
  :delete(0), :keep, "B1 C1 D1"          => ""
  :delete(0), :keep, "D1"                => "Lost"
  :move(0, 3), :keep, "A1 B1 C1 D1"      => "Lost"
  :move(3, 1), :keep, "A1 B1 C1 D1"      => "Lost"
  :delete(0), :keep, "A1 B1 C1 D1"       => "Resurrected"
  :delete(0), :keep, "A1 A1 B1 C1 D1"    => "Resurrected"
  :change(0, 2), :keep, "A1 A2 B1 C1 D1" => "Resurrected"
  :change(0, 2), :keep, "A1 B1 C1 D1"    => "Lost, Resurrected"
  :delete(0), :change(0, 2), "Q7 Q7"     => "Missed conflict"
  :delete(0), :keep, "C1 B1 D1"          => "Misordered"
  :move(0, 3), :keep, "B1 A1 C1 D1"      => "Misordered"
  :insert(4, 0), :keep, "A1 E1 B1 C1 D1" => "Misordered"
  :delete(0), :keep, "B1 C1 D1 B1"       => "Corrupted"
  :delete(0), :keep, "B1 C1 D1 E1"       => "Corrupted"
  :delete(0), :keep, "A7 B1 C1 D1"       => "Corrupted"
  :delete(0), :keep, "B1 B7 C1 D1"       => "Corrupted"
  :change(0, 2), :keep, "A3 B1 C1 D1"    => "Lost, Corrupted"
  :delete(0), :keep, "A1 D1 C1 Q7"       => "Lost, Resurrected, Misordered, Corrupted"
  :delete(0), :move(1, 4), "B1 C1 D1 A1" => "Lost, Resurrected"
  :move(0, 3), :keep, "A1 A1 B1 C1 D1"   => "Lost, Corrupted"
  :move(0, 3), :delete(1), "A1 C1 C1 D1" => "Lost, Corrupted"
  :delete(0), :keep, "C1 C1 B1 D1"       => "Misordered, Corrupted"
  :swap(1), :move(0, 4), "A1 B1 C1 D1"   => "Lost"
  :swap(1), :move(0, 4), "C1 B1 A1 D1"   => "Misordered"
  :swap(0), :keep, "C1 A1 B1 D1"         => "Lost, Misordered"
  :swap(0), :keep, "A1 C1 B1 D1"         => "Lost, Misordered"
  :swap(0), :keep, "A1 B1 B1 C1 D1"      => "Lost, Corrupted"
  :swap(0), :keep, "A1 B1 A1 C1 D1"      => "Corrupted"
  :two(:insert(4, 4), :insert(5, 4)), :insert(6, 4), "A1 B1 C1 D1 E1 G1 F1" => "Misordered"
}
