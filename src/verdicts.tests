import ./edits { Edit }
import ./helpers { document }

// Returns what's wrong with a clean merge of two edits to A1 B1 C1 D1.
fn damage(ours: Edit, theirs: Edit, merged: Str) -> Text {
  match judge(Case { size: 4, ours, theirs }, :clean(document(merged))) {
    :correct => ""
    :cautious => panic("a clean merge isn't a conflict")
    :damaged(found) => found.map(one => "{one}").join("; ")
  }
}

test damage {
  :delete(0), :change(3, 2), "B1 C1 D2"                => ""
  :insert(4, 1), :insert(5, 1), "A1 E1 F1 B1 C1 D1"    => ""
  :insert(4, 1), :insert(5, 1), "A1 F1 E1 B1 C1 D1"    => ""
  :insert(4, 1), :insert(5, 1), "A1 E1 B1 C1 D1"       => "F1 is missing"
  :insert(4, 1), :insert(5, 2), "A1 F1 E1 B1 C1 D1"    => "E1 should come before F1; B1 should come before F1"
  :insert(4, 1), :insert(4, 1), "A1 E1 E1 E1 B1 C1 D1" => "E1 appears more than once"
  :delete(0), :delete(1), "A1 C1 D1"                   => "A1 was removed, but is back"
  :delete(0), :keep, "C1 D1"                           => "B1 is missing"
  :change(0, 2), :keep, "A1 B1 C1 D1"                  => "A2 is missing; A1 was removed, but is back"
  :change(0, 2), :move(0, 3), "B1 C1 A1 D1"            => "A2 is missing; A1 was removed, but is back"
  :change(0, 2), :move(0, 3), "A2 B1 C1 D1"            => "A is back where it was before the move"
  :move(0, 3), :move(2, 0), "B1 C1 A1 D1"              => "C is back where it was before the move"
  :move(0, 3), :keep, "B1 C1 D1 A1"                    => "A1 should come before D1"
  :move(0, 3), :keep, "A1 B1 C1 A1 D1"                 => "A1 appears more than once"
  :delete(0), :keep, "B1 C1 D1 Q7"                     => "Q7 is in none of the three documents"
  :swap(0), :keep, "B1 A1 C1 D1"                       => ""
  :swap(0), :keep, "A1 B1 C1 D1"                       => "A and B are back in their old order"
  :swap(0), :change(0, 2), "A2 B1 C1 D1"               => "A and B are back in their old order"
  :swap(0), :keep, "B1 C1 A1 D1"                       => "A1 should come before C1"
  :swap(1), :move(0, 4), "A1 C1 B1 D1"                 => "A is back where it was before the move"
}

// The same, where our side inserts E and then F at the start.
fn damage_to_block(theirs: Edit, merged: Str) -> Text {
  damage(:two(:insert(4, 0), :insert(5, 0)), theirs, merged)
}

test damage_to_block {
  :keep, "F1 E1 A1 B1 C1 D1"                                    => "E1 should come before F1"
  :keep, "E1 A1 F1 B1 C1 D1"                                    => "F1 should come before A1"
  :insert(6, 0), "E1 G1 F1 A1 B1 C1 D1"                         => "G1 is inside the block E1 F1"
  :insert(6, 0), "E1 G1 G1 F1 A1 B1 C1 D1"                      => "G1 appears more than once; G1 is inside the block E1 F1"
  :insert(6, 0), "E1 G1 F1 G1 A1 B1 C1 D1"                      => "G1 appears more than once"
  :insert(6, 0), "E1 G1 A1 B1 C1 D1"                            => "F1 is missing"
  :move(3, 0), "E1 D1 F1 A1 B1 C1"                              => "D1 is inside the block E1 F1"
  :move(0, 4), "E1 A1 F1 B1 C1 D1"                              => "A is back where it was before the move"
  :two(:insert(6, 0), :insert(7, 0)), "E1 G1 F1 H1 A1 B1 C1 D1" => "G1 is inside the block E1 F1; F1 is inside the block G1 H1"
  :two(:insert(4, 0), :insert(6, 0)), "E1 G1 F1 A1 B1 C1 D1"    => ""
}

test "a conflict is right only when the edits contradict each other" {
  expect judge(Case { size: 1, ours: :delete(0), theirs: :change(0, 2) }, :conflict) == :correct
  expect judge(Case { size: 1, ours: :delete(0), theirs: :delete(0) }, :conflict) == :cautious
}

test "contradictory edits that are merged cleanly are reported, whatever the result" {
  case = Case { size: 1, ours: :delete(0), theirs: :change(0, 2) }
  answer = each(Answer.garbled, :clean([]), :clean(document("A1")), :clean(document("A2")))
  expect judge(case, answer) == :damaged([:missed_conflict])
}

test "a result that can't be read is damage" {
  expect judge(Case { size: 1, ours: :delete(0), theirs: :keep }, :garbled) == :damaged([:garbled])
}

test "a thousand items that come back in reverse are judged in seconds" {
  set_time_limit(60s)
  case = Case { size: 1000, ours: :delete(0), theirs: :keep }
  expect judge(case, :clean(case.our_items().reversed())) is :damaged(found)
    and found.size == 999 * 998 / 2
}

type Wreck = shuffled | reversed_twice | unmoved_in_reverse | made_up | emptied

fn wrecked(items: [Item], wreck: Wreck) -> List<Item> {
  match wreck {
    :shuffled => items.sorted_by(item => item.id * 7919 % 1009)
    :reversed_twice => items.reversed().flat_map(item => [item, item].list())
    :unmoved_in_reverse => items[..1] + items[1..].reversed()
    :made_up => items.map(item => Item { ..item, version: 9 })
    :emptied => []
  }
}

// Work that grows with the square of the length takes under a second, and more takes minutes.
test "no kind of damage is slow to judge, and nothing is reported twice" {
  set_time_limit(60s)
  case = Case { size: 1000, ours: :move(0, 1000), theirs: :change(500, 2) }
  merged = wrecked(case.base_items(), each(Wreck.all))
  expect judge(case, :clean(merged)) is :damaged(found) and Set.of(found).size == found.size
}

test "a base that skips an id is judged by the ids that it has" {
  case = Case { size: 2, ours: :insert(1, 1), theirs: :delete(2), is_ordered: false }
  expect judge(case, :clean(document("B1 A1"))) == :correct
  expect "{judge(case, :clean(document("A1 C1 D1")))}"
    == "Silent damage: B1 is missing; C1 was removed, but is back; D1 is in none of the three documents"
}

test "two versions of one new item are contradictory, with or without an order" {
  (one, other) = (Edit.insert(1, 1), Edit.insert_version(1, 1, 2))
  (ours, theirs) = each((one, other), (other, one))
  case = Case { size: 1, ours, theirs, is_ordered: each(true, false) }
  expect Set.of([case.our_items(), case.their_items()])
    == Set.of([document("A1 B1"), document("A1 B2")])
  expect judge(case, :conflict) == :correct
  expect judge(case, :clean(document(each("A1 B1", "A1 B2", "A1 B1 B2"))))
    == :damaged([:missed_conflict])
}
