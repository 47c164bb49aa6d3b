import ./helpers { document }

fn of_four(made: Edit) -> (List<Item>, Text) { (made.applied(4), made.description(4)) }

test of_four {
  :keep                              => (document("A1 B1 C1 D1"), "changes nothing")
  :insert(4, 0)                      => (document("E1 A1 B1 C1 D1"), "inserts E before A")
  :insert(5, 4)                      => (document("A1 B1 C1 D1 F1"), "inserts F at the end")
  :insert_version(4, 1, 2)           => (document("A1 E2 B1 C1 D1"), "inserts E2 before B")
  :delete(1)                         => (document("A1 C1 D1"), "deletes B")
  :change(3, 2)                      => (document("A1 B1 C1 D2"), "changes D1 to D2")
  :move(0, 3)                        => (document("B1 C1 A1 D1"), "moves A before D")
  :move(0, 4)                        => (document("B1 C1 D1 A1"), "moves A to the end")
  :move(3, 1)                        => (document("A1 D1 B1 C1"), "moves D before B")
  :swap(0)                           => (document("B1 A1 C1 D1"), "swaps A and B")
  :swap(2)                           => (document("A1 B1 D1 C1"), "swaps C and D")
  :two(:change(0, 2), :delete(3))    => (document("A2 B1 C1"), "changes A1 to A2, and deletes D")
  :two(:delete(0), :delete(2))       => (document("B1 D1"), "deletes A, and deletes C")
  :two(:insert(4, 0), :change(0, 2)) => (document("E1 A2 B1 C1 D1"), "inserts E before A, and changes A1 to A2")
  :two(:insert(5, 4), :insert(4, 4)) => (document("A1 B1 C1 D1 F1 E1"), "inserts F at the end, and inserts E at the end")
  :two(:move(0, 3), :change(0, 2))   => (document("B1 C1 A2 D1"), "moves A before D, and changes A1 to A2")
  :two(:change(1, 2), :swap(0))      => (document("B2 A1 C1 D1"), "changes B1 to B2, and swaps A and B")
}

test "a move has to pass at least two items" {
  expect [0, 1, 2, 3, 4, 5].filter(gap => Edit.move(2, Size(gap)).fits(5)) == [0, 5]
}

test "an edit doesn't fit if it's outside the base, reuses an id or does nothing" {
  made = each(
    Edit.insert(3, 0),
    :insert(4, 5),
    :insert_version(3, 0, 2),
    :insert_version(4, 5, 2),
    :insert_version(4, 0, 1),
    :delete(4),
    :change(4, 2),
    :change(0, 1),
    :move(0, 5),
    :swap(3),
  )
  expect not made.fits(4)
}

test "two edits don't fit if either doesn't, if they're of one item, or if a move has no change" {
  (one, other) = each(
    (SingleEdit.delete(0), SingleEdit.delete(4)),
    (:delete(0), :keep),
    (:delete(0), :delete(0)),
    (:delete(0), :change(0, 2)),
    (:change(0, 2), :change(0, 3)),
    (:insert(4, 0), :insert(4, 2)),
    (:insert(4, 0), :change(4, 2)),
    (:move(0, 3), :delete(3)),
    (:move(0, 3), :insert(4, 4)),
    (:move(0, 3), :move(3, 0)),
    (:swap(0), :delete(3)),
    (:swap(0), :swap(2)),
  )
  expect not Edit.two(one, other).fits(4) and not Edit.two(other, one).fits(4)
}
